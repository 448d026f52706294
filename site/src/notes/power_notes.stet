// A note for each rise in the limit, on whether the driver waited for the rear of the train.
import ../rules/clearances { Clearance }
import ../rules/review { Review }
import ../rules/trace { Trace }
import ../wording { board, kilometers, kmh, meters, seconds }
import ./note { Measure, Note, Report, figure }

pub fn report(trace: Trace, review: Review) -> Report {
  claim result.notes.size == review.clearances.size
  claim every i, clearance in review.clearances { describes(result.notes[i], clearance) }
  claim every i, clearance in review.clearances {
    (result.notes[i].tone == :fine) == is_seen_to_wait(clearance, trace)
  }

  early = review.clearances.count(clearance => clearance.jumped_at is not none)
  Report {
    headline: if early == 0 { "None early" } else { "{early} early" },
    detail: "of {review.clearances.size.with_noun("higher limit")}",
    tone: if early == 0 { :fine } else { :fault },
    notes: review.clearances.map(clearance => note_on(clearance, trace)),
    if_empty: "The run never reached a higher limit.",
  }
}

// The note is a fault just if the driver jumped the limit, and says by how much.
spec fn describes(note: Note, clearance: Clearance) -> Bool {
  note.gives("Board", clearance.zone.to)
    and note.gives("Rear clear", clearance.clear)
    and note.gives("Early by", clearance.clear - (clearance.jumped_at else clearance.clear))
    and (note.tone == :fault) == (clearance.jumped_at is not none)
}

// The log shows the train within the old limit at every meter from the board until its rear was
// out.
spec fn is_seen_to_wait(clearance: Clearance, trace: Trace) -> Bool {
  Clearance { zone, clear, jumped_at } = clearance
  jumped_at is none
    and trace.first <= zone.to
    and clear < trace.points.size
    and every at in zone.to..clear { trace.points[at].speed <= zone.limit }
}

fn note_on(clearance: Clearance, trace: Trace) -> Note {
  Clearance { zone, clear, jumped_at } = clearance
  early = clearance.meters_early() else 0
  is_early = jumped_at is not none
  Note {
    id: zone.to,
    title: "Leaving the {board(zone.limit)} limit",
    verdict: if is_early { "Early" } else { "Waited" },
    tone: if is_early { :fault } else { :fine },
    story: story_of(clearance),
    figures: [
      figure("Board", zone.to, kilometers),
      figure("Rear clear", clear, kilometers),
      figure("Speed by then", trace.point(clear).speed, kmh),
      figure("Early by", early, meters),
      figure("As time", trace.time_between(clear - early, clear), seconds),
    ],
    pin: min(clear - early, trace.last()),
    from: zone.to,
    to: clear,
    measure: Measure {
      from: jumped_at else zone.to,
      to: clear,
      speed: max(zone.limit, trace.point(clear).speed),
      label: if is_early { "{meters(early)} early" } else { "the train's length" },
    },
  }
}

fn story_of(clearance: Clearance) -> Text {
  limit = board(clearance.zone.limit)
  if clearance.meters_early() is some(early) {
    "The train was powered past {limit} km/h with {meters(early)} of it still in that limit. The "
      + "higher one only applies once the rear has passed the board."
  } else {
    "The driver didn't power past {limit} km/h while any of the train was still in that limit."
  }
}
