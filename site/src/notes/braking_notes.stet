// A note for each brake application.
import ../rules/margins { Application, Verdict }
import ../rules/review { Review }
import ../rules/route { Route }
import ../rules/targets { level_braking_distance }
import ../wording { kilometers, kmh, meters, seconds, signed_meters }
import ./note { Measure, Note, Report, Tone, count_worst, figure }

table label_of(verdict: Verdict) -> (Str, Tone) {
  :late      => ("Late", :fault)
  :too_light => ("Too light", :fault)
  :tight     => ("Tight", :caution)
  :too_fast  => ("Too fast", :caution)
  :good      => ("Well judged", :fine)
  :early     => ("Early", :caution)
  :holding   => ("Speed check", :neutral)
}

const worst_first: List<Verdict> = [:late, :too_light, :tight, :too_fast, :early]

pub fn report(route: Route, review: Review) -> Report {
  claim result.notes.size == review.applications.size
  claim every i, application in review.applications { describes(result.notes[i], application) }
  claim (result.tone == :fault)
    == any it in review.applications { it.verdict() is :late | :too_light }

  verdicts = review.applications.map(application => application.verdict())
  (headline, tone) = count_worst(verdicts, worst_first, "None late", label_of)
  Report {
    headline,
    detail: "of {review.applications.size.with_noun("application")}",
    tone,
    notes: review.applications.map(application => note_on(application, route, review)),
    if_empty: "The brake was never used while the train was moving.",
  }
}

// The note has the application's place, speed and margin, and is a fault just if that's below 0 or
// speeding turned serious. Its words for the four verdicts that speeding can have are kept for
// those alone.
spec fn describes(note: Note, application: Application) -> Bool {
  margin = application.braking_point - application.stretch.start
  note.gives("Brake on", application.stretch.start)
    and note.gives("Speed", application.speed)
    and note.gives("Margin", margin)
    and (note.tone == :fault) == (margin < 0 or application.serious_at is not none)
    and (note.verdict == "Late") == (application.verdict() == :late)
    and (note.verdict == "Too light") == (application.verdict() == :too_light)
    and (note.verdict == "Tight") == (application.verdict() == :tight)
    and (note.verdict == "Too fast") == (application.verdict() == :too_fast)
}

fn note_on(application: Application, route: Route, review: Review) -> Note {
  Application { stretch, speed, target, braking_point, .. } = application
  margin = application.margin()
  needed = target.at - braking_point
  added = needed - level_braking_distance(route, speed, target)
  (label, tone) = label_of(application.verdict())

  // A braking point that's before the start of the line is only known to be at -1 or further back.
  is_exact = braking_point >= 0
  (at_most, at_least) = if is_exact { ("", "") } else { ("≤ ", "≥ ") }
  sentences = [
    sentence_on_excess(application),
    some(sentence_on_margin(application)),
    if is_exact { sentence_on_gradient(needed, added) } else { none },
    sentence_on_new_spell(application, review),
    sentence_on_turning_serious(application),
  ]

  Note {
    id: stretch.start,
    title: if application.is_holding() {
      "Holding the speed down"
    } else {
      "Braking for {wording.target(target)}"
    },
    verdict: label,
    tone,
    story: sentences.filter_map(it => it).join(" "),
    figures: [
      figure("Brake on", stretch.start, kilometers),
      figure("Speed", speed, kmh),
      figure("Margin", margin, it => "{at_most}{signed_meters(it)}"),
      figure("As time", application.margin_time(), it => "{at_most}{seconds(it)}"),
      figure("Full brake", needed, it => "{at_least}{meters(it)}"),
      figure("Gradient adds", added, signed_meters).if_known(is_exact),
    ],
    pin: stretch.start,
    from: min(stretch.start, braking_point),
    to: max(stretch.end, target.at),
    measure: Measure {
      from: stretch.start,
      to: braking_point,
      speed,
      label: if margin < 0 { "{lateness(application)} late" } else { "{meters(margin)} in hand" },
    },
  }
}

// How far above the limit in force the train was as the brake went on.
fn sentence_on_excess(application: Application) -> Text? {
  over = application.speed - application.limit
  if over <= 0 or application.verdict() is :late | :tight { return none }
  amount = if wording.shows_as_zero(over) { "less than 0.1 km/h" } else { kmh(over) }
  "The train was {amount} over the {wording.board(application.limit)} limit."
}

fn sentence_on_margin(application: Application) -> Text {
  margin = application.margin()
  when = if margin < 0 { "{lateness(application)} after" } else { "{meters(margin)} before" }
  place = if application.braking_point < 0 { ", which is before the start of the line" } else { "" }
  "The brake went on {when} the last point for {wording.target(application.target)}{place}."
}

fn lateness(application: Application) -> Text {
  "{if application.braking_point < 0 { "at least " } else { "" }}{meters(-application.margin())}"
}

fn sentence_on_gradient(needed: Int, added: Int) -> Text? {
  if added == 0 { return none }
  slope = if added > 0 { "fall" } else { "climb" }
  "With the {slope}, a full brake takes {meters(needed)} instead of {meters(needed - added)}."
}

// Any spell that began with the brake on is told of, however slight it was and whatever the
// verdict. So although this says "too light", it isn't that verdict's rule, which is in margins.
fn sentence_on_new_spell(application: Application, review: Review) -> Text? {
  stretch = application.stretch
  spell = try review.spells.first_where(it => stretch.start < it.stretch.start < stretch.end)
  "It was too light, and the train began speeding at {kilometers(spell.stretch.start)}."
}

// This is what earned the verdict "Too light".
fn sentence_on_turning_serious(application: Application) -> Text? {
  (:too_light, some(at)) = (application.verdict(), application.serious_at) else return none
  "The speeding turned serious at {kilometers(at)}, with the brake still on."
}
