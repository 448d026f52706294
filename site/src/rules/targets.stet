// What a driver brakes for, and the last point at which they can.
import ./calls { Call }
import ./route { Braking, Route, level_braking }
import ./units { Position, Speed, energy_of }

// The train has to be down to `speed` by `at`. A lower limit has no station.
pub data Target { at: Position, speed: Speed, station: Text? = none }

// The boards at which the limit falls.
pub fn lower_limits(route: Route) -> List<Target> {
  route.line.zones
    .filter(zone => zone.from > 0 and zone.limit < route.posted_limit(zone.from - 1))
    .map(zone => Target { at: zone.from, speed: zone.limit })
}

// All that a train at this speed has still to slow down for.
pub fn targets_ahead(route: Route, calls: [Call], at: Position, speed: Speed) -> List<Target> {
  stops = calls
    .filter(call => at <= call.binds_until)
    .map(call => Target { at: call.station.mark, speed: 0, station: call.station.name })
  lower_limits(route).filter(board => board.at > at and board.speed < speed) + stops
}

// Whether a full brake from here brings the train down to the target's speed in time.
pub spec fn is_in_time(braking: [Braking], from: Int, speed: Int, target: Target) -> Bool {
  0 <= from <= target.at <= braking.size
    and speed * speed - braking[from..target.at].sum() <= target.speed * target.speed
}

// The last position at which braking from this speed is in time, over the gradients that lie
// between. It's -1 if even the start of the line is too late.
pub fn last_braking_point(braking: [Braking], speed: Speed, target: Target) -> Int {
  require target.at <= braking.size
  claim -1 <= result <= target.at
  claim every from in 0..=target.at { is_in_time(braking, from, speed, target) == (from <= result) }

  var at: Int = target.at, surplus = energy_of(speed) - energy_of(target.speed)
  while surplus > 0 {
    if at == 0 { return -1 }
    at -= 1
    surplus -= braking[at]
  }

  at
}

// How far the same braking would take with no gradient.
pub fn level_braking_distance(route: Route, speed: Speed, target: Target) -> Int {
  (energy_of(speed) - energy_of(target.speed)).ceil_div(level_braking(route.train))
}
