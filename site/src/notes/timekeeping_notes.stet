// A note for each station after the log's first departure, on how the train kept to the timetable.
import ../rules/legs { Leg, Verdict }
import ../rules/timing { nearest_second }
import ../rules/units { one_kmh }
import ../wording { clock, seconds }
import ./note { Figure, Measure, Note, Report, Tone, figure, worst_tone }

// The running time is written this high on the plot, above the limits.
const label_height = 120 * one_kmh

table label_of(verdict: Verdict) -> (Str, Tone) {
  :missed      => ("Missed", :fault)
  :left_early  => ("Left early", :fault)
  :behind_time => ("Behind time", :caution)
  :on_time     => ("On time", :fine)
}

pub fn report(legs: [Leg], has_departed: Bool) -> Report {
  claim result.notes.size == legs.size
  claim every i, leg in legs { describes(result.notes[i], leg) }

  notes = legs.map(leg => note_on(leg))
  (headline, detail) = if not has_departed {
    ("No departure", "to set the clock by")
  } else if notes.is_empty() {
    ("No station", "reached after leaving")
  } else {
    ("{notes.count(note => note.tone == :fine)} of {notes.size}", "on time")
  }

  Report {
    headline,
    detail,
    tone: worst_tone(notes),
    notes,
    if_empty: if has_departed {
      "The run never reached a station after its first departure."
    } else {
      "The log shows no departure toward another station, so the timetable's clock can't be set."
    },
  }
}

// The note has the leg's times, and is good just if it's on time, and a caution if it's behind.
spec fn describes(note: Note, leg: Leg) -> Bool {
  note.gives("Due", leg.due)
    and note.gives("Arrived", nearest_second(leg.arrived else 0))
    and note.gives("Due out", leg.due_out else 0)
    and note.gives("Left", nearest_second(leg.left else 0))
    and note.gives("In hand", leg.in_hand())
    and (note.tone == :fine) == (leg.verdict() == :on_time)
    and (note.tone == :caution) == (leg.verdict() == :behind_time)
    and note.tone != :neutral
}

fn note_on(leg: Leg) -> Note {
  (label, tone) = label_of(leg.verdict())
  to = leg.call.place()
  Note {
    id: leg.call.station.mark,
    title: leg.call.station.name,
    verdict: label,
    tone,
    story: running(leg) + time_in_hand(leg) + leaving(leg),
    figures: [
      figure("Due", leg.due, clock),
      time_figure("Arrived", leg.arrived),
      figure("Late or early", leg.lateness() else 0, late_or_early)
        .if_known(leg.arrived is not none),
      figure("Due out", leg.due_out else 0, clock).if_known(leg.due_out is not none),
      time_figure("Left", leg.left),
      figure("In hand", leg.in_hand(), seconds),
    ],
    pin: to,
    from: leg.from,
    to,
    measure: running_time(leg)
      .map(times => Measure { from: leg.from, to, speed: label_height, label: times }),
  }
}

fn time_figure(label: Str, time: Int?) -> Figure {
  figure(label, nearest_second(time else 0), clock).if_known(time is not none)
}

fn late_or_early(late: Int) -> Text {
  if late == 0 { return "0 s" }
  "{whole_seconds(late.abs())} {if late > 0 { "late" } else { "early" }}"
}

fn whole_seconds(milliseconds: Int) -> Text { "{(milliseconds / 1000).with_commas()} s" }

// It's from the times as they're shown, so that it agrees with the table.
fn running_time(leg: Leg) -> Text? {
  taken = nearest_second(try leg.arrived) - nearest_second(try leg.set_off)
  "{clock(taken)}, against {clock(leg.due - leg.booked_off)} booked"
}

fn running(leg: Leg) -> Text {
  if running_time(leg) is some(times) { return "The leg from {leg.origin} took {times}." }
  missed = if leg.arrived is none { leg.call.station.name } else { leg.origin }
  "The train didn't call at {missed}, so this leg has no running time, and no time in hand."
}

// The sum that gives the time in hand, from the unrounded times.
fn time_in_hand(leg: Leg) -> Text {
  (some(arrived), some(head_start)) = (leg.arrived, leg.head_start()) else return ""
  if arrived > leg.due {
    return " It arrived {seconds(arrived - leg.due)} late, so it has no time in hand."
  }

  remainder = if leg.in_hand() > 0 { seconds(leg.in_hand()) } else { "no time" }
  " It arrived {seconds(leg.due - arrived)} early. Less {seconds(head_start)} for leaving early "
    + "and {seconds(leg.won_by_speeding)} for speeding, that's {remainder} in hand."
}

fn leaving(leg: Leg) -> Text {
  early = leg.leaving_early()
  if early == 0 { return "" }
  " The train left {leg.call.station.name} {whole_seconds(early)} before it was due out."
}
