// How much room the driver had left at each brake application.
import ./calls { Call }
import ./limits { limit_falls_at }
import ./route { Braking, Route }
import ./speeding { is_onset, serious_onset }
import ./stretches { Stretch, stretches_of }
import ./targets {
  Target, can_run_on, is_ahead, is_board, is_in_time, is_last_point, last_braking_point,
}
import ./trace { Point, Trace }
import ./units { Position, Speed, one_kmh, time_to_cover }

// Margins in milliseconds, at the speed from which the train was braked.
pub const tight_margin = 3000
pub const early_margin = 20_000

// A brake that would count as early is only holding the speed, as on a fall, if it takes off less
// than this or if the target is out of sight.
const holding_drop = 10 * one_kmh
const out_of_sight = 60_000

pub type Verdict = late | too_light | tight | too_fast | good | early | holding

// `limit` is the one in force where the brake went on, and `braking_point` is the last position at
// which a full brake would have met the target. `serious_at` is where speeding turned serious with
// the brake on, if it did.
pub data Application {
  stretch: Stretch,
  speed: Speed,
  limit: Speed,
  end_speed: Speed,
  target: Target,
  braking_point: Int,
  serious_at: Size?,
} where speed > 0

// The meters that the train could have run on before braking, which is negative if it was late.
pub fn Application.margin(self) -> Int { @braking_point - @stretch.start }

pub fn Application.margin_time(self) -> Int { time_to_cover(@margin(), @speed) }

pub fn Application.verdict(self) -> Verdict {
  claim (result == :late) == (@stretch.start > @braking_point)
  claim (result == :too_light) == (result != :late and @serious_at is not none)
  claim if result is not :late | :too_light {
    // The margin in whole milliseconds.
    in_hand = (@braking_point - @stretch.start) * 360_000 / @speed
    is_within = @speed <= @limit
    (result == :tight) == (in_hand < 3000)
      and (result == :too_fast) == (in_hand >= 3000 and not is_within)
      and (result == :good) == (is_within and 3000 <= in_hand <= 20_000)
      and (result == :early)
        == (is_within and 20_000 < in_hand <= 60_000 and @speed - @end_speed >= 1000)
  }

  if @margin() < 0 { return :late }
  if @serious_at is not none { return :too_light }
  if @margin_time() < tight_margin { return :tight }
  if @speed > @limit { return :too_fast }
  if @margin_time() <= early_margin { return :good }
  if @is_holding() { :holding } else { :early }
}

// Whether the brake was only holding the speed down, be that above the limit or within it.
pub fn Application.is_holding(self) -> Bool {
  @margin_time() > early_margin
    and (@speed - @end_speed < holding_drop or @margin_time() > out_of_sight)
}

pub fn applications_of(
  route: Route,
  calls: [Call],
  ceiling: [Speed],
  trace: Trace,
) -> List<Application> {
  claim are_applications_of(result, route, calls, ceiling, trace)

  is_braking = trace.points.map(point => point.is_braking())
  stretches_of(is_braking).map(stretch => measure(route, calls, ceiling, trace, stretch))
}

pub spec fn are_applications_of(
  found: [Application],
  route: Route,
  calls: [Call],
  ceiling: [Speed],
  trace: Trace,
) -> Bool {
  covers_braking(found, trace.points)
    and are_apart(found)
    and (every it in found { is_measured(it, route, calls, trace) })
    and every it in found { is_onset(it.serious_at, it.stretch, trace.points, ceiling) }
}

// Each meter in which the train moved with the brake on is in an application, and no other is.
spec fn covers_braking(found: [Application], points: [Point]) -> Bool {
  every at, point in points {
    (point.notch < 0 and point.speed > 0) == any it in found { it.stretch.has(at) }
  }
}

spec fn are_apart(found: [Application]) -> Bool {
  every later in 0..found.size {
    every earlier in 0..later { found[earlier].stretch.end < found[later].stretch.start }
  }
}

// The margin is taken at the speed at which the brake went on. It's for the most pressing target
// ahead, unless the train is late for a board behind it and has over 20 s in hand for all the rest.
pub spec fn is_measured(
  application: Application,
  route: Route,
  calls: [Call],
  trace: Trace,
) -> Bool {
  Application { stretch, speed, limit, end_speed, target, braking_point, .. } = application
  at = stretch.start
  if stretch.end > trace.points.size or speed != trace.points[at].speed { return false }
  if at >= route.limits.size or limit != route.limits[at] { return false }
  if end_speed != trace.point(stretch.end).speed { return false }
  is_clear_ahead = can_run_on(route, calls, at, speed, at + (20_001 * speed).ceil_div(360_000))
  if is_clear_ahead and has_missed_a_board(route, trace, at) {
    is_board(route, target)
      and is_missed(route, trace, at, target.at, target.speed)
      and is_last_point(route.braking, speed, target, braking_point)
  } else {
    is_most_pressing(route, calls, at, speed, target, braking_point)
  }
}

fn measure(
  route: Route,
  calls: [Call],
  ceiling: [Speed],
  trace: Trace,
  stretch: Stretch,
) -> Application {
  require stretch.end <= trace.points.size
  claim result.stretch == stretch and is_measured(result, route, calls, trace)
  claim is_onset(result.serious_at, stretch, trace.points, ceiling)

  (speed, limit) = (trace.points[stretch.start].speed, route.limits[stretch.start])
  (target, braking_point) = next_target(route, calls, stretch.start, speed)
  end_speed = trace.point(stretch.end).speed
  serious_at = serious_onset(stretch, trace.points, ceiling)
  application = Application { stretch, speed, limit, end_speed, target, braking_point, serious_at }

  // With nothing close ahead, the driver may be making up for a board that's already behind.
  if application.margin_time() <= early_margin { return application }
  board = missed_board(route, trace, stretch.start) else return application
  Application {
    ..application,
    target: board,
    braking_point: last_braking_point(route.braking, speed, board),
  }
}

// The target that needs the brake first, which isn't always the nearest, and its braking point.
pub fn next_target(route: Route, calls: [Call], at: Position, speed: Speed) -> (Target, Int) {
  claim is_most_pressing(route, calls, at, speed, result.0, result.1)

  most_pressing(route.braking, speed, targets.targets_ahead(route, calls, at, speed))
}

// Braking at any meter up to `point` meets all that's ahead, and a meter later misses the target.
spec fn is_most_pressing(
  route: Route,
  calls: [Call],
  at: Int,
  speed: Int,
  target: Target,
  point: Int,
) -> Bool {
  is_ahead(route, calls, at, speed, target)
    and (every from in 0..=point { can_run_on(route, calls, at, speed, from) })
    and point >= -1
    and not is_in_time(route.braking, point + 1, speed, target)
}

fn most_pressing(braking: [Braking], speed: Speed, ahead: [Target]) -> (Target, Int) {
  require not ahead.is_empty() and ahead.all(target => target.at <= braking.size)
  claim ahead.has(result.0) and result.1 >= -1

  // Braking at any point up to this one meets every target, and a meter later misses one.
  claim every target in ahead {
    every from in 0..=result.1 { is_in_time(braking, from, speed, target) }
  }

  claim not is_in_time(braking, result.1 + 1, speed, result.0)

  var target = ahead[0], point = last_braking_point(braking, speed, ahead[0])
  for other in ahead {
    other_point = last_braking_point(braking, speed, other)
    if other_point < point { (target, point) = (other, other_point) }
  }

  (target, point)
}

// The lower limit that the train ran into too fast, if it's still in it and hasn't yet slowed to
// it.
fn missed_board(route: Route, trace: Trace, at: Position) -> Target? {
  claim (result is not none) == has_missed_a_board(route, trace, at)
  claim if result is some(board) {
    is_board(route, board) and is_missed(route, trace, at, board.at, board.speed)
  }

  passed = targets.lower_limits(route).filter(board => board.at <= at)
  board = try passed.max_by(board => board.at)

  is_still_over = trace.points[board.at..at + 1].all(point => point.speed > board.speed)
  if not is_still_over or route.limits[at] != board.speed { return none }
  prove is_missed(route, trace, at, board.at, route.limits[board.at])
  board
}

spec fn has_missed_a_board(route: Route, trace: Trace, at: Int) -> Bool {
  any board, limit in route.limits {
    limit_falls_at(route.limits, board) and is_missed(route, trace, at, board, limit)
  }
}

// The board is the last at which the train's limit fell, that limit is still the one in force, and
// the train has been above it ever since.
spec fn is_missed(route: Route, trace: Trace, at: Int, board: Int, limit: Int) -> Bool {
  0 <= board <= at < min(trace.points.size, route.limits.size)
    and route.limits[at] == limit
    and (every since in board..=at { trace.points[since].speed > limit })
    and every since in board + 1..=at { not limit_falls_at(route.limits, since) }
}
