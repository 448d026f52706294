// Everything that's found in one run.
import ./acceleration { Rise, are_rises_of, rises_of }
import ./agreement { agrees, late_is_over_the_curve }
import ./calls { Call, are_calls_on, calls_on }
import ./ceiling { ceiling_of, is_ceiling_of }
import ./coasting { Approach, approaches_of, are_approaches }
import ./margins { Application, applications_of, are_applications_of }
import ./route { Route }
import ./speeding { Spell, are_spells_of, spells_of }
import ./stretches { Stretch }
import ./targets { Target }
import ./trace { Trace }
import ./units { Speed }

pub type Review {
  pub readonly calls: List<Call>,
  pub readonly ceiling: List<Speed>,
  pub readonly spells: List<Spell>,
  pub readonly applications: List<Application>,
  pub readonly rises: List<Rise>,
  pub readonly approaches: List<Approach>,
}

// Under each heading, the first claims give the rule, and the others a harm that never happens.
pub fn Review.new(route: Route, trace: Trace) -> Review {
  require trace.last() <= route.line.length

  // Speeding, and the calls and the ceiling that it's judged by.
  claim are_calls_on(result.calls, route.line, trace.first, trace.stands)
  claim is_ceiling_of(result.ceiling, route, result.calls)
  claim are_spells_of(result.spells, trace.points, result.ceiling)
  claim catches_broken_limits(result.spells, route, trace)
  claim catches_running_through(result.spells, route, trace)
  claim every call in result.calls { catches_overrun(result.spells, call, trace) }

  // Braking, which never contradicts Speeding.
  claim are_applications_of(result.applications, route, result.calls, result.ceiling, trace)
  claim every it in result.applications { never_excuses_speeding(it, route, trace) }
  claim every it in result.applications { faults_serious_speeding(it, trace, result.ceiling) }
  claim every it in result.applications { is_stop_or_lower_limit(it.target, route) }
  claim every it in result.applications { agrees(it, route, result.ceiling) } by {
    late_is_over_the_curve(it, route, result.calls, trace, result.ceiling)
  }

  // Acceleration.
  claim are_rises_of(result.rises, route, trace)
  claim every rise in result.rises { is_higher_limit(rise, route) }
  claim every rise in result.rises { is_only_early_if_speeding(rise, result.spells) }

  // Coasting.
  claim are_approaches(result.approaches, trace)

  calls = calls_on(route.line, trace.first, trace.stands)
  ceiling = ceiling_of(route, calls)
  proof stops_hold(route, trace, calls, ceiling)
  Review {
    calls,
    spells: spells_of(trace.points, ceiling),
    applications: applications_of(route, calls, ceiling, trace),
    ceiling,
    rises: rises_of(route, trace),
    approaches: approaches_of(trace).filter(it => could_shut_off_sooner(it, route, trace)),
  }
}

// An approach with no room for even the shortest coast has nothing to suggest or to try, so it
// isn't listed.
fn could_shut_off_sooner(approach: Approach, route: Route, trace: Trace) -> Bool {
  coasting.coast(route, trace, approach, coasting.step) is not none
}

spec fn is_in_a_spell(at: Int, spells: [Spell]) -> Bool {
  any spell in spells { spell.stretch.has(at) }
}

// A train that breaks a limit with any carriage, for even a meter, is never let off.
spec fn catches_broken_limits(spells: [Spell], route: Route, trace: Trace) -> Bool {
  every at in 0..trace.points.size {
    if is_over_a_limit(route, trace, at) { is_in_a_spell(at, spells) }
  }
}

// Nor is one that runs through a platform, at any meter of the 100 past the mark.
spec fn catches_running_through(spells: [Spell], route: Route, trace: Trace) -> Bool {
  every station in route.line.stops {
    every at in station.mark..=station.mark + 100 {
      if trace.first < station.mark and is_moving(trace, station.mark - 100, at) {
        is_in_a_spell(at, spells)
      }
    }
  }
}

// One with a stand in those 100 m has overrun, whatever it did before or after. It's in a spell
// wherever it was moving between the mark and its call.
spec fn catches_overrun(spells: [Spell], call: Call, trace: Trace) -> Bool {
  mark = call.station.mark
  every stand in trace.stands {
    if mark < stand.at <= mark + 100 {
      call.stand is some(called) and mark < called.at <= stand.at and every at in mark..called.at {
        if trace.points[at].speed > 0 { is_in_a_spell(at, spells) }
      }
    }
  }
}

// A brake that goes on above a limit that any carriage is in is never praised, excused or called
// early, and no other is called too fast.
spec fn never_excuses_speeding(application: Application, route: Route, trace: Trace) -> Bool {
  if is_over_a_limit(route, trace, application.stretch.start) {
    application.verdict() is :late | :too_light | :tight | :too_fast
  } else {
    application.verdict() != :too_fast
  }
}

// A brake under which speeding turns serious is always a fault, and no other is too light.
spec fn faults_serious_speeding(application: Application, trace: Trace, ceiling: [Speed]) -> Bool {
  if turns_serious(application.stretch, trace, ceiling) {
    application.verdict() is :late | :too_light
  } else {
    application.verdict() != :too_light
  }
}

// A board is only braked for, or missed, if the whole train's limit falls to it there.
spec fn is_stop_or_lower_limit(target: Target, route: Route) -> Bool {
  Target { at, speed, station } = target
  station is not none
    or (0 < at < route.limits.size and speed == route.limits[at] < route.limits[at - 1])
}

// A rise is only listed if the whole train's limit rises as the rear clears it.
spec fn is_higher_limit(rise: Rise, route: Route) -> Bool {
  0 < rise.clear < route.limits.size and route.limits[rise.clear] > route.limits[rise.clear - 1]
}

// Nobody is blamed for early power at a speed that was permitted.
spec fn is_only_early_if_speeding(rise: Rise, spells: [Spell]) -> Bool {
  if rise.early_at is some(at) { is_in_a_spell(at, spells) }
}

// No speed at all is permitted in either kind of overrun.
proof fn stops_hold(route: Route, trace: Trace, calls: [Call], ceiling: [Speed]) {
  require trace.last() <= route.line.length and is_ceiling_of(ceiling, route, calls)
  require are_calls_on(calls, route.line, trace.first, trace.stands)
  claim every station in route.line.stops {
    every at in station.mark..=station.mark + 100 {
      if trace.first < station.mark and is_moving(trace, station.mark - 100, at) {
        ceiling[at] == 0
      }
    }
  }

  claim every call in calls {
    every at in call.station.mark..call.place() { ceiling[at] == 0 }
  }
}

spec fn is_moving(trace: Trace, from: Int, to: Int) -> Bool {
  to < trace.points.size and every at in max(from, trace.first)..=to { trace.points[at].speed > 0 }
}

// The train began the stretch less than 5 km/h above the permitted speed, and got to 5 or more.
spec fn turns_serious(stretch: Stretch, trace: Trace, ceiling: [Speed]) -> Bool {
  stretch.end <= trace.points.size <= ceiling.size
    and trace.points[stretch.start].speed < ceiling[stretch.start] + 500
    and any at in stretch.start..stretch.end { trace.points[at].speed >= ceiling[at] + 500 }
}

spec fn is_over_a_limit(route: Route, trace: Trace, at: Int) -> Bool {
  0 <= at < trace.points.size and any zone in route.line.zones {
    zone.from <= at < zone.to + route.train.length and trace.points[at].speed > zone.limit
  }
}
