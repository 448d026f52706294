// Which speed limit a train is under, given that it can be in several zones at once.
import ./line { Zone }
import ./units { Position, Speed, top_speed }

// The lowest limit that any part of the train is in. With a length of 0, that's the limit that's
// posted at `front`.
pub fn limit_for(zones: [Zone], front: Position, length: Position) -> Speed {
  // A limit applies from when the front reaches its board until the rear has cleared its zone.
  claim every zone in zones {
    if front >= zone.from and front - length < zone.to { result <= zone.limit }
  }

  // Nothing else holds the train back, so a limit is never applied early or kept too long.
  claim result == top_speed or any zone in zones {
    front >= zone.from and front - length < zone.to and result == zone.limit
  }

  var lowest: Speed = top_speed
  for zone in zones {
    if zone.from <= front < zone.to + length { lowest = min(lowest, zone.limit) }
  }

  lowest
}

// Whether the limit that the whole train is under falls as its front reaches this meter.
pub spec fn limit_falls_at(limits: [Speed], at: Int) -> Bool {
  0 < at < limits.size and limits[at] < limits[at - 1]
}

// Whether it rises there, because the rear has cleared a lower one.
pub spec fn limit_rises_at(limits: [Speed], at: Int) -> Bool {
  0 < at < limits.size and limits[at] > limits[at - 1]
}

pub spec fn are_limit_falls_in(falls: [Size], limits: [Speed]) -> Bool {
  (every at in falls { limit_falls_at(limits, at) }) and every at in 0..limits.size {
    if limit_falls_at(limits, at) { falls.has(at) }
  }
}

pub fn limit_falls_in(limits: [Speed]) -> List<Size> {
  claim are_limit_falls_in(result, limits)

  var falls = List<Size>()
  for at in 1..limits.size {
    if limits[at] < limits[at - 1] { falls.push(at) }
  }

  falls
}

// No carriage is ever allowed through a zone faster than that zone's limit.
pub proof fn protects_every_carriage(zones: [Zone], front: Position, length: Position) {
  claim every carriage in front - length..=front {
    every zone in zones {
      if zone.from <= carriage < zone.to { limit_for(zones, front, length) <= zone.limit }
    }
  }
}
