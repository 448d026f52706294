// Where the train stands on the chart, and the replay that moves it.
import ./camera
import ./rules/units { Position }
import ./session

// The time says more than the position does, since the train waits at stations.
var placed = 0
var placed_time = 0

// The pointer borrows the train while it's over the chart, and gives it back when it leaves.
var hovered: Int? = none

pub var is_playing = false
pub var pace = 8

pub live front: Position = (@hovered else @placed).clamp(session.trace.first, session.trace.last())
pub live point = session.trace.points[@front]

pub live time = if @hovered is none {
  @placed_time.clamp(@point.reached, max(@point.left, session.trace.point(@front + 1).reached))
} else {
  @point.reached
}

pub fn place(at: Int) {
  @placed = at
  @placed_time = session.trace.point(at).reached
  @hovered = none
}

pub fn hover(at: Int?) {
  if not @is_playing { @hovered = at }
}

pub fn set_pace(times_real: Int) { @pace = times_real }

pub fn pause() { @is_playing = false }

pub fn play() {
  @hovered = none
  if @front == session.trace.last() { place(session.trace.first) }
  camera.bring_into_view(@front)
  @is_playing = true
}

task replay {
  run while @is_playing

  var last_frame = await Window.next_frame()
  while @front < session.trace.last() {
    now = await Window.next_frame()

    // A hidden tab gets no frames, so a long gap counts as a short one.
    elapsed = (min(now - last_frame, 250.0) * F64(@pace)).round().to_int_clamped()
    last_frame = now
    was_at = @front
    @placed_time = min(@time + elapsed, session.trace.point(session.trace.last()).reached)
    @placed = session.trace.position_at(@placed_time)
    camera.keep_up(was_at, @placed)
  }

  @is_playing = false
}
