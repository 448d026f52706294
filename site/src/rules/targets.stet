// What a driver brakes for, and the last point at which they can.
import ./calls { Call }
import ./limits { limit_falls_at }
import ./route { Braking, Route, level_braking }
import ./units { Position, Speed, energy_of }

// The train has to be down to `speed` by `at`. A lower limit has no station.
pub data Target { at: Position, speed: Speed, station: Text? = none }

// The boards at which the limit that the whole train is under falls.
pub fn lower_limits(route: Route) -> List<Target> {
  claim every board in result { is_board(route, board) }
  claim every at in 0..route.limits.size {
    if limit_falls_at(route.limits, at) {
      any board in result { board.at == at }
    }
  }

  route.limit_falls.map(at => Target { at, speed: route.limits[at] })
}

// All that a train at this speed has still to slow down for.
pub fn targets_ahead(route: Route, calls: [Call], at: Position, speed: Speed) -> List<Target> {
  claim every target in result { is_ahead(route, calls, at, speed, target) }

  // However near its board is, no limit is left out, and nor is any stop.
  claim every board, limit in route.limits {
    if limit_falls_at(route.limits, board) and board > at and limit < speed {
      any target in result { target.at == board and target.speed == limit }
    }
  }

  claim every call in calls {
    if at <= call.binds_until {
      any target in result { target.at == call.station.mark and target.speed == 0 }
    }
  }

  stops = calls
    .filter(call => at <= call.binds_until)
    .map(call => Target { at: call.station.mark, speed: 0, station: call.station.name })
  lower_limits(route).filter(board => board.at > at and board.speed < speed) + stops
}

pub spec fn is_board(route: Route, target: Target) -> Bool {
  target.station is none
    and limit_falls_at(route.limits, target.at)
    and target.speed == route.limits[target.at]
}

// Whether the target is a lower limit or a stop that a train here has still to slow down for.
pub spec fn is_ahead(route: Route, calls: [Call], at: Int, speed: Int, target: Target) -> Bool {
  name =
    target.station else return is_board(route, target) and target.at > at and target.speed < speed
  target.speed == 0 and any call in calls {
    at <= call.binds_until and target.at == call.station.mark and name == call.station.name
  }
}

// Whether a train at `at` could run on to `from`, and still meet all that's ahead of it on the
// line.
pub spec fn can_run_on(route: Route, calls: [Call], at: Int, speed: Int, from: Int) -> Bool {
  (every board, limit in route.limits {
    if limit_falls_at(route.limits, board) and board > at and limit < speed {
      slows_in_time(route.braking, from, speed, board, limit)
    }
  })
    and every call in calls {
      if at <= call.binds_until {
        slows_in_time(route.braking, from, speed, call.station.mark, 0)
      }
    }
}

// Whether a full brake from here brings the train down to the target's speed in time.
pub spec fn is_in_time(braking: [Braking], from: Int, speed: Int, target: Target) -> Bool {
  slows_in_time(braking, from, speed, target.at, target.speed)
}

pub spec fn slows_in_time(braking: [Braking], from: Int, speed: Int, to: Int, goal: Int) -> Bool {
  0 <= from <= to <= braking.size and speed * speed - braking[from..to].sum() <= goal * goal
}

// The last position at which braking from this speed is in time, over the gradients that lie
// between. It's -1 if even the start of the line is too late.
pub fn last_braking_point(braking: [Braking], speed: Speed, target: Target) -> Int {
  require target.at <= braking.size
  claim is_last_point(braking, speed, target, result)

  var at: Int = target.at, surplus = energy_of(speed) - energy_of(target.speed)
  while surplus > 0 {
    if at == 0 { return -1 }
    at -= 1
    surplus -= braking[at]
  }

  at
}

pub spec fn is_last_point(braking: [Braking], speed: Int, target: Target, point: Int) -> Bool {
  -1 <= point <= target.at
    and every from in 0..=target.at { is_in_time(braking, from, speed, target) == (from <= point) }
}

// How far the same braking would take with no gradient.
pub fn level_braking_distance(route: Route, speed: Speed, target: Target) -> Int {
  (energy_of(speed) - energy_of(target.speed)).ceil_div(level_braking(route.train))
}
