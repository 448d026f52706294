// A note for each station that the run reached.
import ../rules/calls { Call, call_reach, mark_tolerance }
import ../rules/review { Review }
import ../rules/trace { Trace }
import ../rules/units { one_kmh }
import ../school/moor_line { platform_before_mark }
import ../wording { clock, kilometers, meters, signed_meters }
import ./note { Measure, Note, Report, Tone, figure, worst_tone }

// The distance from the mark is written this high on the plot, clear of the curves.
const label_height = 40 * one_kmh

type Verdict = missed | overran | short | on_the_mark

table label_of(verdict: Verdict) -> (Str, Tone) {
  :missed      => ("Missed", :fault)
  :overran     => ("Overran", :fault)
  :short       => ("Short", :caution)
  :on_the_mark => ("On the mark", :fine)
}

pub fn report(trace: Trace, review: Review) -> Report {
  claim every note in result.notes {
    any call in review.calls { describes(note, call) }
  }

  // No station is left out if the run came up to its mark, or to where it called there.
  claim every call in review.calls {
    if trace.first < (call.stand?.at else call.station.mark) < trace.points.size {
      any note in result.notes { describes(note, call) }
    }
  }

  calls = review.calls.filter(call => call.was_reached(trace))
  notes = calls.map(call => note_on(call, trace))
  good = notes.count(note => note.tone == :fine)
  Report {
    headline: "{good} of {notes.size}",
    detail: "on the mark",
    tone: worst_tone(notes),
    notes,
    if_empty: "The run never reached a station.",
  }
}

// A stop is good just from 5 m short of its mark up to the mark itself, and beyond that it overran.
spec fn describes(note: Note, call: Call) -> Bool {
  mark = call.station.mark
  note.gives("Mark", mark)
    and (note.tone == :fine) == (call.stand is some(stand) and mark - 5 <= stand.at <= mark)
    and (note.verdict == "Overran") == (call.stand is some(stand) and stand.at > mark)
}

fn verdict_on(overrun: Int?) -> Verdict {
  claim (label_of(result).1 == :fine) == (overrun is some(by) and -5 <= by <= 0)
  claim (label_of(result).1 == :caution) == (overrun is some(by) and by < -5)

  past = overrun else return :missed
  if past > 0 { :overran } else if past >= -mark_tolerance { :on_the_mark } else { :short }
}

fn note_on(call: Call, trace: Trace) -> Note {
  mark = call.station.mark
  at = call.place()
  (label, tone) = label_of(verdict_on(call.overrun()))
  Note {
    id: mark,
    title: call.station.name,
    verdict: label,
    tone,
    story: story_of(call.overrun()),
    figures: [
      figure("Mark", mark, kilometers),
      figure("From the mark", at - mark, signed_meters).if_known(call.stand is not none),
      figure("Time", call.stand?.arrival else trace.point(mark).reached, clock),
    ],
    pin: at,
    from: mark - platform_before_mark,
    to: max(at, mark),
    measure: if at == mark {
      none
    } else {
      Measure { from: mark, to: at, speed: label_height, label: offset(at - mark) }
    },
  }
}

fn offset(overrun: Int) -> Text {
  if overrun > 0 { "{meters(overrun)} past" } else { "{meters(-overrun)} short" }
}

fn story_of(overrun: Int?) -> Text {
  past = overrun else return "The train didn't stop within {meters(call_reach)} of the mark."
  "The train came to rest {wording.from_mark(past)}."
}
