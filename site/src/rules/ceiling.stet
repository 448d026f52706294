// The highest permissible speed at each meter: the fastest that a train can go there and still
// brake in time for every limit and every stop ahead.
import ./calls { Call }
import ./route { Braking, Route }
import ./units { Position, Speed, energy_of, top_speed }

type Energy = Int where 0 <= it <= top_speed * top_speed

// Whether a train at this speed keeps the limit here, and can keep all that's ahead with a full
// brake. This is the rule, with no thought for how to work it out.
pub spec fn is_permissible(route: Route, calls: [Call], at: Int, speed: Int) -> Bool {
  keeps_limits(route, at, speed * speed) and makes_stops(route, calls, at, speed * speed)
}

spec fn keeps_limits(route: Route, at: Int, energy: Int) -> Bool {
  every ahead in at..=route.line.length {
    energy - route.braking[at..ahead].sum() <= route.limits[ahead] * route.limits[ahead]
  }
}

spec fn makes_stops(route: Route, calls: [Call], at: Int, energy: Int) -> Bool {
  every call in calls {
    if at <= call.binds_until { energy <= room_to_stop(route.braking, at, call.station.mark) }
  }
}

spec fn room_to_stop(braking: [Braking], at: Int, mark: Int) -> Int {
  if 0 <= at <= mark <= braking.size { braking[at..mark].sum() } else { 0 }
}

// At each meter of the line, the speed is permissible and the next one up isn't.
pub spec fn is_ceiling_of(ceiling: [Speed], route: Route, calls: [Call]) -> Bool {
  ceiling.size == route.line.length + 1
    and (every at, speed in ceiling { is_permissible(route, calls, at, speed) })
    and (every at, speed in ceiling { not is_permissible(route, calls, at, speed + 1) })
}

pub fn ceiling_of(route: Route, calls: [Call]) -> List<Speed> {
  require calls.all(call => call.station.mark <= route.line.length)
  claim is_ceiling_of(result, route, calls)

  var energies = limit_curve(route)
  for call in calls { add_stop(edit energies, route.braking, call) }

  energies.map(energy => Speed(energy.isqrt()))
}

// Works back from the end of the line. Each meter allows what the next one does, plus what the
// brake takes off between them, unless its own limit is lower.
fn limit_curve(route: Route) -> List<Energy> {
  claim result.size == route.line.length + 1
  claim every at, energy in result { keeps_limits(route, at, energy) }
  claim every at, energy in result { not keeps_limits(route, at, energy + 1) }

  var energies = route.limits.map(limit => Energy(energy_of(limit)))
  for at in reverse 0..route.line.length {
    energies[at] = min(energies[at], energies[at + 1] + route.braking[at])
  }

  energies
}

// Lowers the energies to the curve that ends at the call's mark.
fn add_stop(edit energies: List<Energy>, braking: [Braking], call: Call) {
  require energies.size == braking.size and call.station.mark < braking.size
  claim energies.size == braking.size
  claim every at, before in old energies {
    room = room_to_stop(braking, at, call.station.mark)
    energies[at] == if at <= call.binds_until { min(before, room) } else { before }
  }

  var room = 0
  for at in reverse 0..energies.size {
    if at < call.station.mark { room += braking[at] }
    if at <= call.binds_until { energies[at] = min(energies[at], room) }
  }
}
