// What it would have cost to shut off power sooner, and let the train roll toward the brake.
import ./route { Route, drag }
import ./stretches { stretches_of }
import ./trace { Point, Trace }
import ./units { Position, Speed, energy_of, one_kmh }

// How much sooner to shut off is chosen in steps of this many meters.
pub const step = 10

// The driver shut off at `shut_off`, braked, and took no more power until `end`. Coasting could
// have begun as far back as `earliest`, where the approach before this one ended.
pub data Approach { earliest: Position, shut_off: Position, end: Position }

// A train that shuts off at `from` has these speeds, meter by meter, until it meets the real run
// again on the brake.
pub data Coast { from: Position, speeds: List<Speed> }

pub fn approaches_of(trace: Trace) -> List<Approach> {
  claim are_approaches(result, trace)

  var approaches = List<Approach>(), earliest = trace.first
  for idle in stretches_of(trace.points.map(point => point.notch <= 0)) {
    invariant earliest >= trace.first and every it in approaches { is_approach(it, trace) }

    if not trace.points[idle.start..idle.end].any(point => point.is_braking()) { continue }
    end = min(idle.end, trace.last())
    if idle.start > earliest {
      approaches.push(Approach { earliest, shut_off: idle.start, end })
    }

    earliest = end
  }

  approaches
}

pub spec fn are_approaches(approaches: [Approach], trace: Trace) -> Bool {
  are_apart(approaches) and every approach in approaches { is_approach(approach, trace) }
}

// No two share any of the line, so their costs can be added up.
spec fn are_apart(approaches: [Approach]) -> Bool {
  every later in 0..approaches.size {
    every earlier in 0..later { approaches[earlier].end <= approaches[later].earliest }
  }
}

// The power came off at `shut_off`, and the train was braked before any more was taken.
spec fn is_approach(approach: Approach, trace: Trace) -> Bool {
  Approach { earliest, shut_off, end } = approach
  trace.first <= earliest < shut_off <= end < trace.points.size
    and trace.points[shut_off - 1].notch > 0
    and (every at in shut_off..end { trace.points[at].notch <= 0 })
    and any at in shut_off..=end { trace.points[at].notch < 0 }
}

// It's none if the train would stall, or would need power again to get back to the real run.
pub fn coast(route: Route, trace: Trace, approach: Approach, sooner: Int) -> Coast? {
  require sooner >= 0 and approach.end < trace.points.size
  claim if result is some(found) {
    approach.earliest <= found.from
      and found.from == approach.shut_off - sooner
      and follows_run(found, trace.points)
      and (sooner > 0 or found.speeds.size == 1)
  }

  if sooner > approach.shut_off - approach.earliest { return none }
  from: Position = approach.shut_off - sooner
  if from > approach.end { return none }
  var speeds: List<Speed> = [trace.points[from].speed], energy = energy_of(speeds[0])
  for at in from..=approach.end {
    if at >= approach.shut_off and speeds[at - from] == trace.points[at].speed {
      return Coast { from, speeds }
    }

    if speeds[at - from] == 0 or at == approach.end { return none }
    next = trace.points[at + 1].speed
    energy = min(roll(route, trace, at, energy), energy_of(next))
    if energy < 0 { return none }
    speeds.push(min(energy.isqrt(), next))
  }

  none
}

// A coast starts and ends on the real run, and is never faster than it. So it can't add speeding,
// and it leaves the rest of the journey as it was.
spec fn follows_run(coast: Coast, points: [Point]) -> Bool {
  0 < coast.speeds.size <= points.size - coast.from
    and coast.speeds[0] == points[coast.from].speed
    and coast.speeds[coast.speeds.size - 1] == points[coast.from + coast.speeds.size - 1].speed
    and every i, speed in coast.speeds { speed <= points[coast.from + i].speed }
}

// The energy after coasting for the meter that begins at `at`.
fn roll(route: Route, trace: Trace, at: Position, energy: Int) -> Int {
  // A train that's level with the real one stays so while that coasts, and never gets its power.
  claim if trace.points[at].is_coasting {
    energy != energy_of(trace.points[at].speed) or result == energy_of(trace.points[at + 1].speed)
  } else {
    energy < 0 or result < energy - route.climb(at)
  }

  if not trace.points[at].is_coasting { return energy - drag(energy) - route.climb(at) }

  // Where the real train coasted too, its log is a better guide than our figure for drag.
  (before, after) = (energy_of(trace.points[at].speed), energy_of(trace.points[at + 1].speed))
  energy + after - before + drag(before) - drag(energy)
}

// The milliseconds that this adds to the journey.
pub fn Coast.cost(self, trace: Trace) -> Int {
  claim if follows_run(self, trace.points) { result >= 0 }
  claim if @speeds.size == 1 { result == 0 }

  var microseconds = 0
  for i in 1..@speeds.size {
    (before, after) = (trace.points[@from + i - 1].speed, trace.points[@from + i].speed)
    microseconds += meter_time(@speeds[i - 1], @speeds[i]) - meter_time(before, after)
  }

  microseconds / 1000
}

// The microseconds that one meter takes, from one speed to the other.
fn meter_time(before: Speed, after: Speed) -> Int { 720_000_000 / (before + after) }

// The furthest back that the driver could have shut off, for a cost of at most `allowance`
// milliseconds. A longer coast always costs more, so this can search by halves.
pub fn longest_coast(route: Route, trace: Trace, approach: Approach, allowance: Int) -> Int {
  require approach.end < trace.points.size
  claim result >= 0 and result % step == 0
  claim result == 0 or is_affordable(route, trace, approach, result, allowance)
  claim not is_affordable(route, trace, approach, result + step, allowance)

  steps = (approach.shut_off - approach.earliest) / step
  affordable = steps.partition_point(i => {
    found = coast(route, trace, approach, (i + 1) * step) else return false
    found.cost(trace) <= allowance
  })

  affordable * step
}

spec fn is_affordable(
  route: Route,
  trace: Trace,
  approach: Approach,
  sooner: Int,
  allowance: Int,
) -> Bool {
  coast(route, trace, approach, sooner) is some(found) and found.cost(trace) <= allowance
}

// The milliseconds that the real run spent under power between two positions.
pub fn time_under_power(trace: Trace, from: Position, to: Position) -> Int {
  var time = 0
  for at in from..to {
    if trace.points[at].notch > 0 { time += trace.time_between(at, at + 1) }
  }

  time
}

// The energy that the motors put in between two positions, judged by what the train gained and by
// what the gradient and the drag took. Power never takes energy out, so a meter that seems to is
// set against those that follow, by up to 1 km/h. Otherwise a log's rounding would add up.
pub fn traction_energy(route: Route, trace: Trace, from: Position, to: Position) -> Int {
  var total = 0, shortfall = 0
  is_powered = powered_meters(trace, from, to)
  for at in from..to {
    if not is_powered[at - from] {
      shortfall = 0
      continue
    }

    (before, after) = (energy_of(trace.points[at].speed), energy_of(trace.points[at + 1].speed))
    work = after - before + drag(before) + route.climb(at) - shortfall
    total += max(work, 0)
    rounding = (trace.points[at + 1].speed + one_kmh).pow(2) - after
    shortfall = (-work).clamp(0, rounding)
  }

  total
}

// The meters from one position to another in which the motors may have been working. Between a
// sample that coasts and one under power, the handle could have been moved at any point.
fn powered_meters(trace: Trace, from: Position, to: Position) -> List<Bool> {
  var flags = List.filled(to - from, false), is_powered = trace.points[to].notch > 0
  for at in reverse from..to {
    point = trace.points[at]
    if point.notch != 0 or point.is_coasting { is_powered = point.notch > 0 }
    flags[at - from] = is_powered
  }

  flags
}
