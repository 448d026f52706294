fn notes_in(tones: [Tone]) -> List<Note> {
  tones.map(tone => Note {
    id: 0,
    title: "",
    verdict: "",
    tone,
    story: "",
    figures: [],
    pin: 0,
    from: 0,
    to: 0,
  })
}

test "the worst tone is the worst note's wherever that comes, and is gray if there's none" {
  expect worst_tone(notes_in([:fine, :fault, :caution])) == :fault
  expect worst_tone(notes_in([:neutral, :fine])) == :fine and worst_tone([]) == :neutral
}

fn score_of(tones: [Tone]) -> (Text, Tone) {
  count_worst(tones, [Tone.fault, Tone.caution], "All clear", tone => (tone.name, tone))
}

test "a score counts the worst verdict alone, and is only gray with nothing to judge" {
  expect score_of([:caution, :fault, :caution]) == ("1 fault", :fault)
  expect score_of([:caution, :fine, :caution]) == ("2 caution", :caution)
  expect score_of([:neutral]) == ("All clear", :fine) and score_of([]) == ("All clear", :neutral)
}
