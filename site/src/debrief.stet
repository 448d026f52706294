// The topic and the note that the instructor and the trainee are talking about.
import ./camera
import ./chart/viewport { around }
import ./coasting_plan
import ./cursor
import ./notes/acceleration_notes
import ./notes/braking_notes
import ./notes/coasting_notes
import ./notes/note { Note, Report }
import ./notes/speeding_notes
import ./notes/stop_notes
import ./notes/timekeeping_notes
import ./rules/line { Train, Zone }
import ./rules/timetable { Timetable }
import ./session

pub table Topic | label: Str {
  speeding      | "Speeding"
  braking       | "Braking"
  acceleration  | "Acceleration"
  coasting      | "Coasting"
  stops         | "Stops"
  timekeeping   | "Timekeeping"
}

// What the topic measures, for someone who hasn't met it.
pub table Topic.rule(self) -> Str {
  :speeding     => "The amber line is the fastest that this train may go and still brake for every limit and stop ahead. Each unbroken spell above it is listed once."
  :braking      => "The margin is how much further the train could have run before a full brake was needed, over the gradients ahead. Under 3 s is tight, and over 20 s is early. Unless it's late, a brake is too light if speeding turns serious while it's on. Any other that goes on above the limit is too fast, unless it's tight."
  :acceleration => "A higher limit begins at its board, which is dashed, but the train may only use it once its rear has passed there too."
  :coasting     => "Power that's used just before the brake is mostly thrown away. The green dashes show the train shutting off sooner, which saves energy and costs a little time. A leg's approaches share its time in hand."
  :stops        => "The front should come to rest at the mark, or up to 5 m short. Running past it counts as speeding, and any stand in the next 100 m is an overrun."
  :timekeeping  => "The timetable is under the chart, and its clock is set by the log's first departure. A train may arrive up to 30 s late, but may never leave early. Its time in hand is how early it arrived, less what it won by leaving early or speeding."
}

pub var topic = Topic.speeding

// The note as it was when it was chosen. Another train may have changed it since.
var picked: Note? = none

live speeding = speeding_notes.report(session.route, session.trace, session.review)
live braking = braking_notes.report(session.route, session.review)
live acceleration = acceleration_notes.report(session.trace, session.review)

live coasting = coasting_notes.report(
  session.route, session.trace, session.review, session.legs, coasting_plan.coasts,
  coasting_plan.suggestions,
)

live stops = stop_notes.report(session.trace, session.review)
live timekeeping = timekeeping_notes.report(session.legs, session.start is not none)

pub fn report_on(subject: Topic) -> Report {
  match subject {
    :speeding => @speeding
    :braking => @braking
    :acceleration => @acceleration
    :coasting => @coasting
    :stops => @stops
    :timekeeping => @timekeeping
  }
}

pub live notes = report_on(@topic).notes
pub live chosen_index = if @picked is some(picked) { picked.place_among(@notes) } else { none }
pub live chosen: Note? = if @chosen_index is some(index) { @notes[index] } else { none }

pub fn choose_topic(subject: Topic) {
  if subject == @topic { return }
  @topic = subject
  step_back()
}

pub fn choose(note: Note) {
  @picked = note
  cursor.pause()
  cursor.place(note.pin)
  camera.glide_to(around(min(note.from, note.pin - session.train.length), note.to))
}

// Leaves the chosen note, if there is one, for the whole journey.
pub fn step_back() {
  if @picked is not none { camera.glide_to(camera.journey) }
  @picked = none
}

pub fn choose_run(index: Int) {
  step_back()
  session.choose_run(index)
  coasting_plan.forget_choices()
  cursor.pause()
  cursor.place(session.trace.first)
}

pub fn change_train(train: Train) {
  session.set_train(train)
  coasting_plan.forget_choices()
}

pub fn change_timetable(timetable: Timetable) {
  session.set_timetable(timetable)
  coasting_plan.forget_choices()
}

pub fn change_restriction(restriction: Zone?) {
  session.set_restriction(restriction)
  coasting_plan.forget_choices()
}
