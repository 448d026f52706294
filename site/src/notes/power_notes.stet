// A note for each rise in the limit, on whether the driver waited for the rear of the train.
import ../rules/clearances { Clearance }
import ../rules/review { Review }
import ../rules/trace { Trace }
import ../wording { kilometers, kmh, meters, seconds }
import ./note { Measure, Note, Report, Tone, figure }

// What the train did between the board and the rear's clearing it.
table Conduct | label: Str       | tone: Tone {
  early       | "Early"          | :fault
  too_fast    | "Too fast"       | :caution
  unlogged    | "Not all logged" | :neutral
  waited      | "Waited"         | :fine
}

pub fn report(trace: Trace, review: Review) -> Report {
  claim result.notes.size == review.clearances.size
  claim every i, clearance in review.clearances { describes(result.notes[i], clearance) }
  claim every i, clearance in review.clearances {
    (result.notes[i].tone == :fine) == is_seen_to_wait(clearance, trace)
  }

  (headline, tone) = worst_of(review.clearances.map(clearance => conduct_of(clearance, trace)))
  Report {
    headline,
    detail: "of {review.clearances.size.with_noun("higher limit")}",
    tone,
    notes: review.clearances.map(clearance => note_on(clearance, trace)),
    if_empty: "The run never reached a higher limit.",
  }
}

// The note is a fault just if the driver jumped the limit, and says by how much.
spec fn describes(note: Note, clearance: Clearance) -> Bool {
  note.gives("Board", clearance.board)
    and note.gives("Rear clear", clearance.clear)
    and note.gives("Early by", clearance.clear - (clearance.jumped_at else clearance.clear))
    and (note.tone == :fault) == (clearance.jumped_at is not none)
}

// The log shows the train within the old limit all the way from the board until its rear was out.
spec fn is_seen_to_wait(clearance: Clearance, trace: Trace) -> Bool {
  Clearance { limit, board, clear, jumped_at } = clearance
  jumped_at is none
    and trace.first <= board
    and clear < trace.points.size
    and every at in board..clear { trace.points[at].speed <= limit }
}

fn conduct_of(clearance: Clearance, trace: Trace) -> Conduct {
  Clearance { limit, board, clear, jumped_at } = clearance
  if jumped_at is not none { return :early }
  for at in board..min(clear, trace.points.size) {
    if trace.points[at].speed > limit { return :too_fast }
  }

  if trace.first <= board and clear <= trace.last() { :waited } else { :unlogged }
}

fn worst_of(conducts: [Conduct]) -> (Text, Tone) {
  for conduct in [Conduct.early, Conduct.too_fast] {
    count = conducts.count(it => it == conduct)
    if count > 0 {
      return ("{count} {conduct.label.lower_ascii()}", conduct.tone)
    }
  }

  ("None early", if conducts.is_empty() { :neutral } else { :fine })
}

fn note_on(clearance: Clearance, trace: Trace) -> Note {
  Clearance { limit, board, clear, jumped_at } = clearance
  early = clearance.meters_early() else 0
  conduct = conduct_of(clearance, trace)
  has_cleared = clear <= trace.last()
  Note {
    id: board,
    title: "Leaving the {wording.board(limit)} limit",
    verdict: conduct.label,
    tone: conduct.tone,
    story: story_of(conduct, wording.board(limit), early),
    figures: [
      figure("Board", board, kilometers),
      figure("Rear clear", clear, kilometers),
      figure("Speed by then", trace.point(clear).speed, kmh).if_known(has_cleared),
      figure("Early by", early, meters),
      figure("As time", trace.time_between(clear - early, clear), seconds).if_known(has_cleared),
    ],
    pin: min(clear - early, trace.last()),
    from: board,
    to: clear,
    measure: Measure {
      from: jumped_at else board,
      to: clear,
      speed: max(limit, trace.point(clear).speed),
      label: if conduct == :early { "{meters(early)} early" } else { "the train's length" },
    },
  }
}

fn story_of(conduct: Conduct, limit: Str, early: Int) -> Text {
  match conduct {
    :early => "The train was powered past {limit} km/h with {meters(early)} of it still in that "
      + "limit. The higher one only applies once the rear has passed the board."
    :too_fast => "The train gained no speed under power after the board, but it was over {limit} "
      + "km/h with its rear still in that limit."
    :unlogged => "The train kept to {limit} km/h as far as the log shows, but that doesn't cover "
      + "all the way from the board until the rear had passed it."
    :waited => "The train kept to {limit} km/h from the board until its rear had passed it."
  }
}
