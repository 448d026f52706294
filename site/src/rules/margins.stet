// How much room the driver had left at each brake application.
import ./calls { Call }
import ./route { Braking, Route }
import ./stretches { Stretch, stretches_of }
import ./targets { Target, can_run_on, is_ahead, is_in_time, last_braking_point }
import ./trace { Trace }
import ./units { Position, Speed, one_kmh, time_to_cover }

// Margins in milliseconds, at the speed from which the train was braked.
pub const tight_margin = 3000
pub const early_margin = 20_000

// A brake that would count as early is only holding the speed, as on a fall, if it takes off less
// than this or if the target is out of sight.
const holding_drop = 10 * one_kmh
const out_of_sight = 60_000

pub type Verdict = late | tight | good | early | holding

// `braking_point` is the last position at which a full brake would have met the target.
pub data Application {
  stretch: Stretch,
  speed: Speed,
  end_speed: Speed,
  target: Target,
  braking_point: Int,
} where speed > 0

// The meters that the train could have run on before braking, which is negative if it was late.
pub fn Application.margin(self) -> Int { @braking_point - @stretch.start }

pub fn Application.margin_time(self) -> Int { time_to_cover(@margin(), @speed) }

pub fn Application.verdict(self) -> Verdict {
  claim (result == :late) == (@stretch.start > @braking_point)

  if @margin() < 0 { return :late }
  if @margin_time() < tight_margin { return :tight }
  if @margin_time() <= early_margin { return :good }
  if @speed - @end_speed < holding_drop or @margin_time() > out_of_sight {
    :holding
  } else {
    :early
  }
}

pub fn applications_of(route: Route, calls: [Call], trace: Trace) -> List<Application> {
  is_braking = trace.points.map(point => point.is_braking())
  stretches_of(is_braking).map(stretch => measure(route, calls, trace, stretch))
}

fn measure(route: Route, calls: [Call], trace: Trace, stretch: Stretch) -> Application {
  speed = trace.points[stretch.start].speed
  (target, braking_point) = next_target(route, calls, stretch.start, speed)
  end_speed = trace.point(stretch.end).speed
  application = Application { stretch, speed, end_speed, target, braking_point }

  // With nothing close ahead, the driver may be making up for a board that's already behind.
  if application.margin_time() <= early_margin { return application }
  board = missed_board(route, trace, stretch.start) else return application
  Application {
    ..application,
    target: board,
    braking_point: last_braking_point(route.braking, speed, board),
  }
}

// The target that needs the brake first, which isn't always the nearest, and its braking point.
pub fn next_target(route: Route, calls: [Call], at: Position, speed: Speed) -> (Target, Int) {
  claim is_most_pressing(route, calls, at, speed, result.0, result.1)

  most_pressing(route.braking, speed, targets.targets_ahead(route, calls, at, speed))
}

// Braking at any meter up to `point` meets all that's ahead, and a meter later misses the target.
spec fn is_most_pressing(
  route: Route,
  calls: [Call],
  at: Int,
  speed: Int,
  target: Target,
  point: Int,
) -> Bool {
  is_ahead(route, calls, at, speed, target)
    and (every from in 0..=point { can_run_on(route, calls, at, speed, from) })
    and point >= -1
    and not is_in_time(route.braking, point + 1, speed, target)
}

fn most_pressing(braking: [Braking], speed: Speed, ahead: [Target]) -> (Target, Int) {
  require not ahead.is_empty() and ahead.all(target => target.at <= braking.size)
  claim ahead.has(result.0) and result.1 >= -1

  // Braking at any point up to this one meets every target, and a meter later misses one.
  claim every target in ahead {
    every from in 0..=result.1 { is_in_time(braking, from, speed, target) }
  }

  claim not is_in_time(braking, result.1 + 1, speed, result.0)

  var target = ahead[0], point = last_braking_point(braking, speed, ahead[0])
  for other in ahead {
    other_point = last_braking_point(braking, speed, other)
    if other_point < point { (target, point) = (other, other_point) }
  }

  (target, point)
}

// The lower limit that the train ran into too fast, if it's still in it and hasn't yet slowed to
// it.
fn missed_board(route: Route, trace: Trace, at: Position) -> Target? {
  board = try targets.lower_limits(route).last_where(board => board.at <= at)
  is_still_over = trace.points[board.at..at + 1].all(point => point.speed > board.speed)
  if is_still_over and route.limits[at] == board.speed { board } else { none }
}
