// The main chart: speed by distance, under the ceiling.
import extra/gestures
import ../camera
import ../coasting_plan
import ../cursor
import ../debrief
import ../rules/units { one_kmh }
import ../session
import ./marks
import ./navigation
import ./plot
import ./speed_chart { Layout, SpeedChart, frame_for }
import ./track

// From the top down: the boards, the plot, the handle and the hillside.
const layout = Layout { height: 440.0, plot_bottom: 292.0, rails_top: 378.0, rails_bottom: 410.0 }
const handle_y = 338.0

// The scale reaches this far above the run's top speed.
const speed_to_spare = 10 * one_kmh

var width = 900.0
var pointers = gestures.Pointers.new()

live fastest = session.trace.points.max_by(point => point.speed)?.speed else 0
live frame = frame_for(layout, @width, camera.shown, @fastest + speed_to_spare)

fn position_at(x: F64) -> Int {
  @frame.meters_at(x.clamp(@frame.left, @frame.right)).round().to_int_clamped()
}

fn move_pointer(event: PointerEvent) {
  if @pointers.move(event) is some(motion) {
    follow(motion)
  } else if not event.touch {
    cursor.hover(position_at(event.x))
  }
}

fn tap(event: PointerEvent) {
  if marks.note_at(@frame, session.trace, debrief.notes, event.x, event.y) is some(note) {
    debrief.choose(note)
  } else {
    cursor.place(position_at(event.x))
  }
}

// The zoom comes first, since a view of the whole line has no room to move until it has zoomed.
fn follow(motion: gestures.Motion) {
  camera.zoom(motion.scale, @frame.meters_at(motion.x - motion.dx))
  camera.jump_to(camera.shown.moved(-motion.dx / @frame.pixels_per_meter()))
}

// A plain turn of the wheel is left to scroll the page.
fn turn_wheel(event: PointerEvent) {
  motion = gestures.wheel(event)
  if motion.scale == 1.0 and motion.dx.abs() <= motion.dy.abs() { return }
  event.prevent_default()
  follow(motion)
}

fn press_key(event: KeyEvent) {
  if event.key is "ArrowUp" | "ArrowDown" { return }
  motion = gestures.key(event, @frame.width(), layout.height) else return
  event.prevent_default()
  follow(gestures.Motion { ..motion, x: motion.x + @frame.left })
}

pub view Chart() {
  <navigation.Places/>
  <SpeedChart
    id="chart"
    layout={layout}
    width={edit @width}
    frame={@frame}
    ceiling={session.review.ceiling}
    front={cursor.front}
    aria-label="Speed by distance. The arrow keys move along the line, and + and - zoom."
    tabindex="0"
    on.pointerdown={@pointers.press(event)}
    on.pointermove={move_pointer(event)}
    on.pointerup={if @pointers.lift(event) { tap(event) }}
    on.pointerleave={cursor.hover(none)}
    on.pointercancel={@pointers.cancel(event)}
    on.dblclick={camera.zoom(2.5, @frame.meters_at(event.x))}
    on.wheel={turn_wheel(event)}
    on.keydown={press_key(event)}
  >
    view run() {
      <plot.Spells
        frame={@frame}
        trace={session.trace}
        ceiling={session.review.ceiling}
        spells={session.review.spells}
      />
      if debrief.topic == :coasting {
        <plot.Coasts frame={@frame} trace={session.trace} coasts={coasting_plan.coasts}/>
      }
      if session.shows_instructor {
        <plot.OtherRun frame={@frame} trace={session.instructor_trace}/>
      }
      <plot.Run frame={@frame} trace={session.trace}/>
      <track.Handle frame={@frame} trace={session.trace} middle={handle_y}/>
    }
    view on_train() {
      <circle class="cursor" cx={@frame.x(cursor.front)} cy={@frame.y(cursor.point.speed)} r="4"/>
      if debrief.chosen?.measure is some(measure) {
        <marks.Dimension frame={@frame} measure={measure}/>
      }
    }
    view labels() {
      <marks.Pins
        frame={@frame}
        trace={session.trace}
        notes={debrief.notes}
        chosen={debrief.chosen_index}
      />
      <text class="unit" x={@frame.left - 4.0} y={handle_y - 9.0}>"power"</text>
      <text class="unit" x={@frame.left - 4.0} y={handle_y + 9.0}>"brake"</text>
    }
  </SpeedChart>
  <navigation.Overview top_speed={@frame.top_speed}/>
}
