// A note for each approach on which the driver could have shut off sooner.
import ../rules/coasting { Approach, Coast, time_under_power, traction_energy }
import ../rules/margins { Application }
import ../rules/review { Review }
import ../rules/route { Route }
import ../rules/trace { Trace }
import ../wording { kilometers, meters, percent, seconds }
import ./note { Measure, Note, Report, figure }

// It's worth a word if each second that's lost buys more than this many seconds of coasting.
const good_trade = 4

// What one coast would change. Times are in milliseconds.
data Outcome { power_time: Int, cost: Int, energy: Int }

// The figures follow `coasts`, which a person may have changed, and the verdicts `suggestions`.
pub fn report(
  route: Route,
  trace: Trace,
  review: Review,
  coasts: [Coast],
  suggestions: [Coast],
) -> Report {
  journey_energy = traction_energy(route, trace, trace.first, trace.last())
  var notes = List<Note>(), total = Outcome { power_time: 0, cost: 0, energy: 0 }
  for i, approach in review.approaches {
    outcome = outcome_of(coasts[i], approach, route, trace)
    suggested = outcome_of(suggestions[i], approach, route, trace)
    note = note_on(approach, coasts[i], outcome, journey_energy, review.applications)
    is_worthwhile = suggested.power_time > good_trade * suggested.cost
    notes.push(
      if is_worthwhile { Note { ..note, verdict: "Could coast", tone: :caution } } else { note }
    )
    total.power_time += outcome.power_time
    total.cost += outcome.cost
    total.energy += outcome.energy
  }

  Report {
    headline: "{seconds(total.power_time)} more",
    detail: "costs {seconds(total.cost)}, saves {percent(total.energy, journey_energy)} energy",
    tone: notes.min_by(note => Int(note.tone))?.tone else :neutral,
    notes,
    if_empty: "There's no approach on which the power could have come off sooner.",
  }
}

fn outcome_of(coast: Coast, approach: Approach, route: Route, trace: Trace) -> Outcome {
  Outcome {
    power_time: time_under_power(trace, coast.from, approach.shut_off),
    cost: coast.cost(trace),
    energy: traction_energy(route, trace, coast.from, approach.shut_off),
  }
}

fn note_on(
  approach: Approach,
  coast: Coast,
  outcome: Outcome,
  journey_energy: Int,
  applications: [Application],
) -> Note {
  sooner = approach.shut_off - coast.from
  Note {
    id: approach.shut_off,
    title: title_of(approach, applications),
    verdict: "Little to gain",
    tone: :fine,
    story: "Shutting off {meters(sooner)} sooner would have cost {seconds(outcome.cost)}.",
    figures: [
      figure("Power off at", approach.shut_off, kilometers),
      figure("Sooner by", sooner, meters),
      figure("Extra coasting", outcome.power_time, seconds),
      figure("Time lost", outcome.cost, seconds),
      figure("Energy saved", outcome.energy, it => percent(it, journey_energy)),
    ],
    pin: approach.shut_off,
    from: approach.earliest,
    to: approach.end,
    measure: Measure {
      from: coast.from,
      to: approach.shut_off,
      speed: coast.speeds[0],
      label: "{meters(sooner)} sooner costs {seconds(outcome.cost)}",
    },
  }
}

fn title_of(approach: Approach, applications: [Application]) -> Text {
  braked = applications.first_where(
    it => approach.shut_off <= it.stretch.start <= approach.end and not it.is_holding()
  )
  if braked is some(application) {
    "Toward {wording.target(application.target)}"
  } else {
    "Before a speed check"
  }
}
