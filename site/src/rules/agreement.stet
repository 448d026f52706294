// Margins are worked out from a list of targets, and the permitted speed from every meter's limit.
// This proves that the two agree, so a limit that one of them overlooked would show up here.
import ./calls { Call }
import ./ceiling { is_ceiling_of, is_permissible }
import ./limits { limit_falls_at }
import ./margins { Application, is_measured }
import ./route { Route }
import ./targets { Target, can_run_on, is_ahead, is_in_time, slows_in_time }
import ./trace { Trace }
import ./units { Position, Speed }

// A driver is only called late if they were above the permitted speed as the brake went on, and one
// who was within the limit but above a braking curve always is.
pub spec fn agrees(application: Application, route: Route, ceiling: [Speed]) -> Bool {
  (at, speed) = (application.stretch.start, application.speed)
  at < min(ceiling.size, route.limits.size)
    and if application.braking_point < at {
      speed > ceiling[at] or application.target.at > route.line.length
    } else {
      speed <= ceiling[at] or speed > route.limits[at]
    }
}

pub proof fn late_is_over_the_curve(
  application: Application,
  route: Route,
  calls: [Call],
  trace: Trace,
  ceiling: [Speed],
) {
  require trace.points.size <= ceiling.size and is_ceiling_of(ceiling, route, calls)
  require is_measured(application, route, calls, trace)
  claim agrees(application, route, ceiling)

  (at, speed) = (application.stretch.start, application.speed)
  under_the_ceiling(route, calls, ceiling, at, speed)
  if application.braking_point >= at and speed <= route.limits[at] {
    targets_suffice(route, calls, at, speed)
  }

  (target, point) = (application.target, application.braking_point)
  if point < at and target.at <= route.line.length and is_ahead(route, calls, at, speed, target) {
    targets_bind(route, calls, at, speed, target, point + 1)
  }
}

// A target that's missed from an earlier meter is missed from this one too.
proof fn targets_bind(
  route: Route,
  calls: [Call],
  at: Position,
  speed: Speed,
  target: Target,
  from: Int,
) {
  require 0 <= from <= at <= route.line.length and target.at <= route.line.length and speed > 0
  require is_ahead(route, calls, at, speed, target)
  require not is_in_time(route.braking, from, speed, target)
  claim not is_permissible(route, calls, at, speed)

  // There's no more room to brake from here than there was from the earlier meter.
  if at <= target.at {
    prove route.braking[at..target.at].sum() <= route.braking[from..target.at].sum()
    if target.station is none { prove route.limits[target.at] <= target.speed }
  }
}

proof fn under_the_ceiling(route: Route, calls: [Call], ceiling: [Speed], at: Int, speed: Speed) {
  require is_ceiling_of(ceiling, route, calls) and 0 <= at < ceiling.size
  claim (speed <= ceiling[at]) == is_permissible(route, calls, at, speed)
}

proof fn targets_suffice(route: Route, calls: [Call], at: Position, speed: Speed) {
  require at <= route.line.length and speed <= route.limits[at]
  require can_run_on(route, calls, at, speed, at)
  claim is_permissible(route, calls, at, speed)

  // The targets are only where the limit falls, but meeting those meets every meter's limit.
  prove every ahead in at..=route.line.length {
    slows_in_time(route.braking, at, speed, ahead, route.limits[ahead])
  } by {
    every_limit_is_met(route, calls, at, speed, ahead)
  }
}

// A meter at which the limit doesn't fall follows one that's at least as low, and is met if that
// is.
proof fn every_limit_is_met(route: Route, calls: [Call], at: Position, speed: Speed, ahead: Int) {
  require at <= ahead <= route.line.length and speed <= route.limits[at]
  require can_run_on(route, calls, at, speed, at)
  decreases ahead
  claim slows_in_time(route.braking, at, speed, ahead, route.limits[ahead])

  if route.limits[ahead] >= speed or limit_falls_at(route.limits, ahead) { return }
  every_limit_is_met(route, calls, at, speed, ahead - 1)
}
