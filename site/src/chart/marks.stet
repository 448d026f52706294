// The notes, as they're marked on the plot.
import ../notes/note { Measure, Note }
import ../rules/trace { Trace }
import ./frame { Frame }

const pin_radius = 9.0

// Pins hang in a row along the foot of the plot, where they hide nothing. One stands above the run
// if the train is too slow to leave room there.
fn pin_place(frame: Frame, trace: Trace, note: Note) -> (F64, F64) {
  y = frame.y(trace.point(note.pin).speed)
  (frame.x(note.pin), if y + 56.0 < frame.bottom { frame.bottom - 16.0 } else { y - 58.0 })
}

// The note whose pin is nearest to a press, if any is near enough for a finger to have meant it.
pub fn note_at(frame: Frame, trace: Trace, notes: [Note], x: F64, y: F64) -> Note? {
  nearest = try notes.min_by(note => distance(pin_place(frame, trace, note), x, y))
  if distance(pin_place(frame, trace, nearest), x, y) <= 2.0 * pin_radius { nearest } else { none }
}

fn distance(place: (F64, F64), x: F64, y: F64) -> F64 { (place.0 - x).hypot(place.1 - y) }

pub view Pins(frame: Frame, trace: Trace, notes: [Note], chosen: Int?) {
  for index, note in notes key index {
    if not frame.shows(note.pin) { continue }
    (x, y) = pin_place(frame, trace, note)
    <g class="pin tone-{note.tone.name}" class.chosen={index == chosen}>
      <line x1={x} x2={x} y1={frame.y(trace.point(note.pin).speed)} y2={y}/>
      <circle cx={x} cy={y} r={pin_radius}/>
      <text x={x} y={y}>"{index + 1}"</text>
    </g>
  }
}

pub view Dimension(frame: Frame, measure: Measure) {
  (left, right) = (frame.x(min(measure.from, measure.to)), frame.x(max(measure.from, measure.to)))

  if right < frame.left or left > frame.right { return }

  foot = frame.y(measure.speed)
  y = max(foot - 16.0, frame.top + 18.0)
  middle = (max(left, frame.left) + min(right, frame.right)) / 2.0

  <g class="dimension">
    <path d="M{left},{foot} V{y - 4.0} M{right},{foot} V{y - 4.0} M{left},{y} H{right}"/>
    <text x={middle.clamp(frame.left + 70.0, frame.right - 70.0)} y={y - 11.0}>
      {measure.label}
    </text>
  </g>
}
