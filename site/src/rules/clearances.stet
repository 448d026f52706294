// Whether the driver waited for the rear of the train before speeding up into a higher limit.
import ./line { Zone }
import ./route { Route }
import ./trace { Point, Trace }
import ./units { Position }

// The front leaves `zone` at `zone.to`, and the rear at `clear`. `jumped_at` is the first position
// between them at which the train was gaining speed under power above that zone's limit.
pub data Clearance { zone: Zone, clear: Int, jumped_at: Position? }

// How much of the train was still in the lower limit when the driver jumped it.
pub fn Clearance.meters_early(self) -> Int? { @clear - try @jumped_at }

// One for each rise in the limit that the run reached.
pub fn clearances_of(route: Route, trace: Trace) -> List<Clearance> {
  route.line.zones
    .filter(zone => trace.first < zone.to <= min(trace.last(), route.line.length - 1))
    .filter(zone => route.posted_limit(zone.to) > zone.limit)
    .map(zone => clearance_of(zone, route.train.length, trace.points))
}

fn clearance_of(zone: Zone, length: Position, points: [Point]) -> Clearance {
  require points.size <= 100_001
  claim result.zone == zone and result.clear == zone.to + length

  // A driver is only blamed for a train that was too fast, with its rear still in the zone.
  claim if result.jumped_at is some(at) {
    at < points.size and zone.to <= at < zone.to + length and points[at].speed > zone.limit
  }

  // And one who powered above the limit before the rear was clear is always found.
  claim every at in zone.to..min(zone.to + length, points.size) {
    if points[at - 1].notch > 0 and points[at].speed > max(points[at - 1].speed, zone.limit) {
      result.jumped_at is some(first) and first <= at
    }
  }

  clear = zone.to + length
  for at in zone.to..min(clear, points.size) {
    (before, here) = (points[at - 1], points[at])
    if before.notch > 0 and here.speed > before.speed and here.speed > zone.limit {
      return Clearance { zone, clear, jumped_at: at }
    }
  }

  Clearance { zone, clear, jumped_at: none }
}
