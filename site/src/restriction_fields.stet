// The fields in which the instructor sets a temporary speed restriction.
import ./debrief
import ./rules/line { Zone }
import ./rules/restriction { highest_kmh, lowest_kmh, read_limit, read_place }
import ./school/moor_line { moor_line }
import ./session
import ./wording

table Part | unit: Str {
  from     | "km"
  to       | "km"
  speed    | "km/h"
}

// A value that's refused stays in its field, so that the three can be changed in any order.
var typed = Map<Part, Text>()

live from = read_place(text_of(:from), moor_line.length)
live to = read_place(text_of(:to), moor_line.length)
live limit = read_limit(text_of(:speed))
live is_backward = @from is some(from) and @to is some(to) and from >= to

fn text_of(part: Part) -> Text { @typed.get(part) else "" }

// The restriction that the fields give, if all three are good.
fn entered() -> Zone? {
  if @is_backward { none } else { Zone { from: try @from, to: try @to, limit: try @limit } }
}

fn enter(part: Part, text: Str) {
  @typed[part] = text
  if entered() is some(restriction) { debrief.change_restriction(restriction) }
}

fn lift() {
  @typed.clear()
  debrief.change_restriction(none)
}

// Why this field's value is refused, whatever the others hold.
fn complaint(part: Part) -> Text? {
  text = text_of(part)
  if text.is_blank() { return none }
  places = "Give a place from 0 to {moor_line.length / 1000} km, with up to three decimals."
  speeds = "Give a whole number of km/h, from {lowest_kmh} to {highest_kmh}."
  match part {
    :from if @from is none => "The restriction can't be from “{text}”. {places}"
    :to if @to is none => "The restriction can't be to “{text}”. {places}"
    :speed if @limit is none => "The restriction's speed can't be “{text}”. {speeds}"
    else => none
  }
}

pub view RestrictionFields() {
  <div class="restriction" role="group" aria-label="Temporary speed restriction">
    <strong>"Temporary restriction"</strong>
    for part in Part.all { <Field part={part}/> }
    <button
      class="ghost small"
      disabled={session.restriction is none and Part.all.all(part => text_of(part).is_empty())}
      on.click={lift()}
    >
      "Lift restriction"
    </button>
    <div class="refusals" role="alert">
      for part in Part.all {
        if complaint(part) is some(words) { <p>{words}</p> }
      }
      if @is_backward {
        <p>
          "The restriction can't be from “{text_of(:from)}” to “{text_of(:to)}”. "
          "From must be before to."
        </p>
      }
    </div>
    if entered() is none and session.restriction is some(kept) {
      <p class="kept">
        "The {wording.board(kept.limit)} limit still holds, from {wording.kilometers(kept.from)} "
        "to {wording.kilometers(kept.to)}."
      </p>
    }
  </div>
}

view Field(part: Part) {
  <label>
    {part.name}
    <input
      aria-label="Restriction {part.name}"
      aria-invalid={complaint(part) is not none or (@is_backward and part != :speed)}
      autocomplete="off"
      value={text_of(part)}
      on.change={enter(part, value)}
    />
    {part.unit}
  </label>
}
