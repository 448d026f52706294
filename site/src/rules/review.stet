// Everything that's found in one run.
import ./calls { Call, calls_on }
import ./ceiling { ceiling_of }
import ./clearances { Clearance, clearances_of }
import ./coasting { Approach, approaches_of }
import ./margins { Application, applications_of }
import ./route { Route }
import ./speeding { Spell, spells_of }
import ./trace { Trace }
import ./units { Speed }

pub type Review {
  pub readonly calls: List<Call>,
  pub readonly ceiling: List<Speed>,
  pub readonly spells: List<Spell>,
  pub readonly applications: List<Application>,
  pub readonly clearances: List<Clearance>,
  pub readonly approaches: List<Approach>,
}

pub fn Review.new(route: Route, trace: Trace) -> Review {
  require trace.last() <= route.line.length

  calls = calls_on(route.line, trace.rests())
  ceiling = ceiling_of(route, calls)
  Review {
    calls,
    spells: spells_of(trace.points, ceiling),
    ceiling,
    applications: applications_of(route, calls, trace),
    clearances: clearances_of(route, trace),
    approaches: approaches_of(trace)
      .filter(it => coasting.coast(route, trace, it, coasting.step) is not none),
  }
}
