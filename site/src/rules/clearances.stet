// Whether the driver waited for the rear of the train before speeding up into a higher limit.
import ./limits { limit_for }
import ./line { Zone }
import ./route { Route }
import ./trace { Point, Trace }
import ./units { Position }

// The front leaves `zone` at `zone.to`, and the rear at `clear`. `jumped_at` is the first position
// between them at which the train was gaining speed under power above that zone's limit.
pub data Clearance { zone: Zone, clear: Int, jumped_at: Position? }

// How much of the train was still in the lower limit when the driver jumped it.
pub fn Clearance.meters_early(self) -> Int? { @clear - try @jumped_at }

// One for each rise in the limit that the train was across at any point of the run.
pub fn clearances_of(route: Route, trace: Trace) -> List<Clearance> {
  claim are_clearances_of(result, route, trace)

  // Early power is never missed, wherever the log begins or ends.
  claim every zone in route.line.zones {
    every at in zone.to..zone.to + route.train.length {
      if is_rise(zone, route) and gains_above(zone.limit, trace.points, at) {
        any it in result { it.zone == zone and it.jumped_at is not none }
      }
    }
  }

  rear = trace.first - route.train.length
  last = min(trace.last(), route.line.length - 1)
  route.line.zones
    .filter(zone => rear < zone.to <= last and route.posted_limit(zone.to) > zone.limit)
    .map(zone => clearance_of(zone, route.train.length, trace.points))
}

pub spec fn are_clearances_of(found: [Clearance], route: Route, trace: Trace) -> Bool {
  rises = route.line.zones.filter(zone => ends_in_a_rise(zone, route, trace))
  found.size == rises.size and every i, it in found {
    it.zone == rises[i] and is_judged(it, route.train.length, trace.points)
  }
}

// The front came out of the zone into a higher limit, and the rear hadn't before the run began.
spec fn ends_in_a_rise(zone: Zone, route: Route, trace: Trace) -> Bool {
  zone.to < trace.points.size
    and trace.first < zone.to + route.train.length
    and is_rise(zone, route)
}

spec fn is_rise(zone: Zone, route: Route) -> Bool {
  zone.to < route.line.length and limit_for(route.line.zones, zone.to, 0) > zone.limit
}

spec fn is_judged(clearance: Clearance, length: Int, points: [Point]) -> Bool {
  Clearance { zone, clear, jumped_at } = clearance

  // A driver is only blamed for powering above the limit with the rear still in the zone.
  if jumped_at is some(at) and not (zone.to <= at < clear and gains_above(zone.limit, points, at)) {
    return false
  }

  // And one who did so is always found, at the first meter that they did.
  clear == zone.to + length and every at in zone.to..clear {
    if gains_above(zone.limit, points, at) { jumped_at is some(first) and first <= at }
  }
}

spec fn gains_above(limit: Int, points: [Point], at: Int) -> Bool {
  0 < at < points.size
    and points[at - 1].notch > 0
    and points[at].speed > max(points[at - 1].speed, limit)
}

fn clearance_of(zone: Zone, length: Position, points: [Point]) -> Clearance {
  require points.size <= 100_001
  claim result.zone == zone and is_judged(result, length, points)

  clear = zone.to + length
  for at in zone.to..min(clear, points.size) {
    (before, here) = (points[at - 1], points[at])
    if before.notch > 0 and here.speed > before.speed and here.speed > zone.limit {
      return Clearance { zone, clear, jumped_at: at }
    }
  }

  Clearance { zone, clear, jumped_at: none }
}
