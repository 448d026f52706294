// What's found in a run, put into words. The tables, the card and the chart all show these.
//
// Each topic has a file of notes, with a variant `Verdict`, and a table `label_of` that gives each
// verdict its label and its tone.

// From the worst to the mildest.
pub table Tone | badge: Literal {
  fault        | "badge danger"
  caution      | "badge warning"
  fine         | "badge success"
  neutral      | "badge"
}

// A table sorts by `value`, and shows `text`.
pub data Figure { label: Text, value: Int, text: Text }

pub fn figure(label: Str, value: Int, format: fn(Int) -> Text) -> Figure {
  Figure { label, value, text: format(value) }
}

// A figure that the run doesn't give is shown as a dash.
pub fn Figure.if_known(self, is_known: Bool) -> Figure {
  Figure { ..self, text: if is_known { @text } else { "—" } }
}

// A dimension line on the chart, between two positions and at the height of a speed.
pub data Measure { from: Int, to: Int, speed: Int, label: Text }

// `id` is a position that tells the notes of a topic apart. Another train only moves a spell's.
// The note is pinned to the run at `pin`, and is about the line from `from` to `to`.
pub data Note {
  id: Int,
  title: Text,
  verdict: Text,
  tone: Tone,
  story: Text,
  figures: List<Figure>,
  pin: Int,
  from: Int,
  to: Int,
  measure: Measure? = none,
}

// Which of these is the same note for another train. If its id has moved, it's the first that's
// about some of the same line.
pub fn Note.place_among(self, notes: [Note]) -> Int? {
  notes.find_where(it => it.id == @id) else notes.find_where(it => it.from < @to and @from < it.to)
}

pub spec fn Note.gives(self, label: Str, value: Int) -> Bool {
  any it in @figures { it.label == label and it.value == value }
}

// One topic's notes. `if_empty` is said when there are none.
pub data Report { headline: Text, detail: Text, tone: Tone, notes: List<Note>, if_empty: Text }

// The tone of the worst note, for a topic whose score is as bad as that is.
pub fn worst_tone(notes: [Note]) -> Tone {
  notes.min_by(note => Int(note.tone))?.tone else :neutral
}

// A score such as "2 late", which counts the first of `worst_first` that's among the verdicts. If
// none is, it says `all_clear`, in gray if there was nothing to judge.
pub fn count_worst<Verdict: Equal>(
  verdicts: [Verdict],
  worst_first: [Verdict],
  all_clear: Str,
  label_of: fn(Verdict) -> (Text, Tone),
) -> (Text, Tone) {
  for worst in worst_first {
    count = verdicts.count(verdict => verdict == worst)
    (label, tone) = label_of(worst)
    if count > 0 { return ("{count} {label.lower_ascii()}", tone) }
  }

  (all_clear, if verdicts.is_empty() { :neutral } else { :fine })
}
