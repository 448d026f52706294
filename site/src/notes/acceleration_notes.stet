// A note for each rise in the limit, on whether the driver waited for the rear of the train.
import ../rules/acceleration { Rise }
import ../rules/review { Review }
import ../rules/trace { Trace }
import ../wording { kilometers, kmh, meters, seconds }
import ./note { Measure, Note, Report, Tone, count_worst, figure }

// What the train did between the board and the rear's clearing it.
type Verdict = early | too_fast | unlogged | waited

table label_of(verdict: Verdict) -> (Str, Tone) {
  :early    => ("Early", :fault)
  :too_fast => ("Too fast", :caution)
  :unlogged => ("Not all logged", :neutral)
  :waited   => ("Waited", :fine)
}

const worst_first: List<Verdict> = [:early, :too_fast]

pub fn report(trace: Trace, review: Review) -> Report {
  claim result.notes.size == review.rises.size
  claim every i, rise in review.rises { describes(result.notes[i], rise) }
  claim every i, rise in review.rises {
    (result.notes[i].tone == :fine) == is_seen_to_wait(rise, trace)
  }

  verdicts = review.rises.map(rise => verdict_on(rise, trace))
  (headline, tone) = count_worst(verdicts, worst_first, "None early", label_of)
  Report {
    headline,
    detail: "of {review.rises.size.with_noun("higher limit")}",
    tone,
    notes: review.rises.map(rise => note_on(rise, trace)),
    if_empty: "The run never reached a higher limit.",
  }
}

// The note is a fault just if the power was early, and says by how much.
spec fn describes(note: Note, rise: Rise) -> Bool {
  note.gives("Board", rise.board)
    and note.gives("Rear clear", rise.clear)
    and note.gives("Early by", rise.clear - (rise.early_at else rise.clear))
    and (note.tone == :fault) == (rise.early_at is not none)
}

// The log shows the train within the old limit all the way from the board until its rear was out.
spec fn is_seen_to_wait(rise: Rise, trace: Trace) -> Bool {
  Rise { limit, board, clear, early_at } = rise
  early_at is none
    and trace.first <= board
    and clear < trace.points.size
    and every at in board..clear { trace.points[at].speed <= limit }
}

fn verdict_on(rise: Rise, trace: Trace) -> Verdict {
  Rise { limit, board, clear, early_at } = rise
  if early_at is not none { return :early }
  for at in board..min(clear, trace.points.size) {
    if trace.points[at].speed > limit { return :too_fast }
  }

  if trace.first <= board and clear <= trace.last() { :waited } else { :unlogged }
}

fn note_on(rise: Rise, trace: Trace) -> Note {
  Rise { limit, board, clear, early_at } = rise
  early = rise.meters_early() else 0
  verdict = verdict_on(rise, trace)
  (label, tone) = label_of(verdict)
  has_cleared = clear <= trace.last()
  Note {
    id: board,
    title: "Leaving the {wording.board(limit)} limit",
    verdict: label,
    tone,
    story: story_of(verdict, wording.board(limit), early),
    figures: [
      figure("Board", board, kilometers),
      figure("Rear clear", clear, kilometers),
      figure("Speed by then", trace.point(clear).speed, kmh).if_known(has_cleared),
      figure("Early by", early, meters),
      figure("As time", trace.time_between(clear - early, clear), seconds).if_known(has_cleared),
    ],
    pin: min(clear - early, trace.last()),
    from: board,
    to: clear,
    measure: Measure {
      from: early_at else board,
      to: clear,
      speed: max(limit, trace.point(clear).speed),
      label: if verdict == :early { "{meters(early)} early" } else { "the train's length" },
    },
  }
}

fn story_of(verdict: Verdict, limit: Str, early: Int) -> Text {
  match verdict {
    :early => "The train was powered past {limit} km/h with {meters(early)} of it still in that "
      + "limit. The higher one only applies once the rear has passed the board."
    :too_fast => "The train gained no speed under power after the board, but it was over {limit} "
      + "km/h with its rear still in that limit."
    :unlogged => "The train kept to {limit} km/h as far as the log shows, but that doesn't cover "
      + "all the way from the board until the rear had passed it."
    :waited => "The train kept to {limit} km/h from the board until its rear had passed it."
  }
}
