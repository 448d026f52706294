// The fields in which the instructor changes the timetable.
import ./debrief
import ./rules/timetable { Refusal, Timetable, is_due_out, latest, read_time }
import ./school/moor_line { moor_line, usual_timetable }
import ./session
import ./wording { clock }

// What was typed and refused, by the index of its time. It stays in its field, and is taken as soon
// as it fits, so that the times can be changed in any order.
var refused = Map<Size, Text>()

fn with_entry(index: Size, text: Str) -> Timetable fails Refusal {
  session.timetable.with_time(index, read_time(text))
}

fn enter(index: Size, text: Str) {
  @refused[index] = text
  while first_that_fits() is some((taken, changed)) {
    debrief.change_timetable(changed)
    _ = @refused.swap_remove(taken)
  }
}

fn first_that_fits() -> (Size, Timetable)? {
  for index, text in @refused {
    changed = with_entry(index, text) catch _ { continue }
    return (index, changed)
  }

  none
}

fn reset() {
  @refused.clear()
  debrief.change_timetable(usual_timetable)
}

// The station that the time at this index is for.
fn station_of(index: Size) -> Text { moor_line.station((index + 1) / 2).name }

fn kind_of(index: Size) -> Str {
  if is_due_out(index) { "due out" } else { "due" }
}

fn booking(index: Size) -> Text {
  "{station_of(index)} is {kind_of(index)}, at {clock(session.timetable.times[index])}"
}

// Why the field at this index was refused, if it was.
fn complaint(index: Size) -> Text? {
  text = try @refused.get(index)
  _ = with_entry(index, text) catch refusal {
    return "{station_of(index)} can't be {kind_of(index)} at “{text}”. {reason(refusal, index)}"
  }

  none
}

fn reason(refusal: Refusal, index: Size) -> Text {
  match refusal {
    :not_a_time => "Give minutes, and seconds from 00 to 59, as in 4:20."
    :after_latest => "The latest time is {clock(latest)}."
    :too_soon if is_due_out(index) => "That's before {booking(index - 1)}."
    :too_soon => "It must be after {booking(index - 1)}."
    :too_late if is_due_out(index) => "It must be before {booking(index + 1)}."
    :too_late => "That's after {booking(index + 1)}."
  }
}

pub view TimetableFields() {
  live count = session.timetable.times.size

  <div class="timetable" role="group" aria-label="Timetable">
    for leg, stop in moor_line.stops key leg {
      <div class="stop">
        <strong>{stop.name}</strong>
        for index in 2 * leg + 1..min(2 * leg + 3, @count) { <Field index={index}/> }
      </div>
    }
    <button
      class="ghost small"
      disabled={session.timetable == usual_timetable and @refused.is_empty()}
      on.click={reset()}
    >
      "Reset timetable"
    </button>
    <div class="refusals" role="alert">
      for index in 1..@count {
        if complaint(index) is some(words) { <p>{words}</p> }
      }
    </div>
  </div>
}

view Field(index: Size) {
  <label>
    {kind_of(index)}
    <input
      aria-label="{station_of(index)} {kind_of(index)}"
      aria-invalid={@refused.has(index)}
      autocomplete="off"
      value={@refused.get(index) else clock(session.timetable.times[index])}
      on.change={enter(index, value)}
    />
  </label>
}
