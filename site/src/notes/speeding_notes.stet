// A note for each spell of speeding.
import ../rules/margins { next_target }
import ../rules/review { Review }
import ../rules/route { Route }
import ../rules/speeding { Spell, serious_excess }
import ../rules/trace { Trace }
import ../rules/units { Position }
import ../wording { board, kilometers, kmh, meters, seconds }
import ./note { Measure, Note, Report, Tone, figure }

type Verdict = serious | slight

table label_of(verdict: Verdict) -> (Str, Tone) {
  :serious => ("Serious", :fault)
  :slight  => ("Slight", :caution)
}

pub fn report(route: Route, trace: Trace, review: Review) -> Report {
  claim result.notes.size == review.spells.size
  claim every i, spell in review.spells { describes(result.notes[i], spell, trace, review) }
  claim (result.tone == :fine) == review.spells.is_empty()
  claim every note in result.notes { ends_by(note, trace.last()) }

  is_clean = review.spells.is_empty()
  time = review.spells.sum(spell => duration(spell, trace))
  Report {
    headline: if is_clean { "None" } else { review.spells.size.with_noun("spell") },
    detail: if is_clean { "never over the curve" } else { "{seconds(time)} in all" },
    tone: if is_clean { :fine } else { :fault },
    notes: review.spells.map(spell => note_on(spell, route, trace, review)),
    if_empty: "The train never went above the permitted speed.",
  }
}

// The note has the spell's start, end, peak and top speed, and is a fault from 5 km/h over.
spec fn describes(note: Note, spell: Spell, trace: Trace, review: Review) -> Bool {
  if spell.peak >= min(trace.points.size, review.ceiling.size) { return false }
  over = trace.points[spell.peak].speed - review.ceiling[spell.peak]
  spell.fastest < trace.points.size
    and note.gives("Start", spell.stretch.start)
    and note.gives("End", min(spell.stretch.end, trace.points.size - 1))
    and note.gives("Peak excess", over)
    and note.gives("Peak at", spell.peak)
    and note.gives("Top speed", trace.points[spell.fastest].speed)
    and note.tone == if over >= 500 { Tone.fault } else { Tone.caution }
}

// Neither the note's figure for its end nor its measure on the chart goes past this position.
spec fn ends_by(note: Note, last: Int) -> Bool {
  (every it in note.figures { it.label != "End" or it.value <= last })
    and note.measure is some(measure)
    and measure.to <= last
}

fn verdict_on(peak_excess: Int) -> Verdict {
  if peak_excess < serious_excess { :slight } else { :serious }
}

fn duration(spell: Spell, trace: Trace) -> Int {
  trace.time_between(spell.stretch.start, spell.end(trace))
}

fn note_on(spell: Spell, route: Route, trace: Trace, review: Review) -> Note {
  (start, end) = (Int(spell.stretch.start), spell.end(trace))
  length = if end > start { meters(end - start) } else { "under 1 m" }
  (speed, permitted) = (trace.points[spell.peak].speed, review.ceiling[spell.peak])
  fastest = trace.points[spell.fastest].speed
  (label, tone) = label_of(verdict_on(speed - permitted))
  ending = if spell.is_cut_off(trace) {
    " The log ended first, with the train still too fast."
  } else {
    ""
  }

  Note {
    id: start,
    title: cause(route, review, start),
    verdict: label,
    tone,
    story: "The train was too fast for {length} without a break. At the worst point it "
      + "was doing {kmh(speed)}, where {kmh(permitted)} was permitted.{ending}",
    figures: [
      figure("Start", start, kilometers),
      figure("End", end, kilometers),
      figure("Lasted", duration(spell, trace), seconds),
      figure("Peak excess", speed - permitted, excess),
      figure("Peak at", spell.peak, kilometers),
      figure("Top speed", fastest, kmh),
    ],
    pin: spell.peak,
    from: start,
    // This takes in the last meter, so that a spell of only that one is found for another train.
    to: spell.stretch.end,
    measure: Measure { from: start, to: end, speed: fastest, label: "{length} too fast" },
  }
}

// An excess that's too small to show mustn't read as none at all.
fn excess(speed: Int) -> Text {
  if wording.shows_as_zero(speed) { "under 0.1 km/h" } else { kmh(speed) }
}

// What was holding the permitted speed down where the spell began.
fn cause(route: Route, review: Review, at: Position) -> Text {
  limit = route.limits[at]
  if review.ceiling[at] < limit {
    (target, _) = next_target(route, review.calls, at, review.ceiling[at] + 1)
    return "Over the curve for {wording.target(target)}"
  }

  if limit < route.posted_limit(at) {
    "Rear still in the {board(limit)} limit"
  } else {
    "Over the {board(limit)} limit"
  }
}
