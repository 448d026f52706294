// A note for each approach on which the driver could have shut off sooner.
import ../rules/coasting { Approach, Coast, time_under_power, traction_energy }
import ../rules/legs { Leg }
import ../rules/margins { Application }
import ../rules/review { Review }
import ../rules/route { Route }
import ../rules/suggestions { cost_on, has_none_in_hand, is_on }
import ../rules/trace { Trace }
import ../wording { kilometers, meters, percent, seconds }
import ./note { Measure, Note, Report, Tone, figure, worst_tone }

// It's worth a word if each second that's lost buys more than this many seconds of coasting.
const good_trade = 4

// What one coast would change. Times are in milliseconds.
data Outcome { power_time: Int, cost: Int, energy: Int }

type Verdict = could_coast | little_gain | no_time

table label_of(verdict: Verdict) -> (Str, Tone) {
  :could_coast => ("Could coast", :caution)
  :little_gain => ("Little to gain", :fine)
  :no_time     => ("No time in hand", :neutral)
}

// The figures follow `coasts`, which a person may have changed, and the verdicts `suggestions`.
pub fn report(
  route: Route,
  trace: Trace,
  review: Review,
  legs: [Leg],
  coasts: [Coast],
  suggestions: [Coast],
) -> Report {
  journey_energy = traction_energy(route, trace, trace.first, trace.last())
  warnings = legs.map(leg => warning(leg, cost_on(leg, review.approaches, coasts, trace)))
  var notes = List<Note>(), total = Outcome { power_time: 0, cost: 0, energy: 0 }
  for i, approach in review.approaches {
    outcome = outcome_of(coasts[i], approach, route, trace)
    suggested = outcome_of(suggestions[i], approach, route, trace)
    verdict = verdict_on(approach, suggested, legs)
    var note = note_on(approach, coasts[i], outcome, verdict, journey_energy, review.applications)
    if legs.find_where(leg => is_on(approach, leg)) is some(leg) { note.story += warnings[leg] }
    notes.push(note)
    total.power_time += outcome.power_time
    total.cost += outcome.cost
    total.energy += outcome.energy
  }

  Report {
    headline: "{seconds(total.power_time)} more",
    detail: "costs {seconds(total.cost)}, saves {percent(total.energy, journey_energy)} energy",
    tone: worst_tone(notes),
    notes,
    if_empty: "There's no approach on which the power could have come off sooner.",
  }
}

fn verdict_on(approach: Approach, suggested: Outcome, legs: [Leg]) -> Verdict {
  if has_none_in_hand(approach, legs) { return :no_time }
  if suggested.power_time > good_trade * suggested.cost { :could_coast } else { :little_gain }
}

// What the leg's cards add if its coasts cost more, together, than it has in hand.
fn warning(leg: Leg, cost: Int) -> Text {
  if cost <= leg.in_hand() { return "" }
  (spent, in_hand) = (seconds(cost), seconds(leg.in_hand()))
  " The coasts on the leg to {leg.call.station.name} cost {spent} together, which is "
    + "{if spent == in_hand { "just over" } else { "more than" }} the {in_hand} in hand."
}

fn outcome_of(coast: Coast, approach: Approach, route: Route, trace: Trace) -> Outcome {
  Outcome {
    power_time: time_under_power(trace, coast.from, approach.shut_off),
    cost: coast.cost(trace),
    energy: traction_energy(route, trace, coast.from, approach.shut_off),
  }
}

fn note_on(
  approach: Approach,
  coast: Coast,
  outcome: Outcome,
  verdict: Verdict,
  journey_energy: Int,
  applications: [Application],
) -> Note {
  sooner = approach.shut_off - coast.from
  (label, tone) = label_of(verdict)
  Note {
    id: approach.shut_off,
    title: title_of(approach, applications),
    verdict: label,
    tone,
    story: "Shutting off {meters(sooner)} sooner would have cost {seconds(outcome.cost)}.",
    figures: [
      figure("Power off at", approach.shut_off, kilometers),
      figure("Sooner by", sooner, meters),
      figure("Extra coasting", outcome.power_time, seconds),
      figure("Time lost", outcome.cost, seconds),
      figure("Energy saved", outcome.energy, it => percent(it, journey_energy)),
    ],
    pin: approach.shut_off,
    from: approach.earliest,
    to: approach.end,
    measure: Measure {
      from: coast.from,
      to: approach.shut_off,
      speed: coast.speeds[0],
      label: "{meters(sooner)} sooner costs {seconds(outcome.cost)}",
    },
  }
}

fn title_of(approach: Approach, applications: [Application]) -> Text {
  braked = applications.first_where(
    it => approach.shut_off <= it.stretch.start <= approach.end and not it.is_holding()
  )
  if braked is some(application) {
    "Toward {wording.target(application.target)}"
  } else {
    "Before a speed check"
  }
}
