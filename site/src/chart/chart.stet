// The main chart: speed by distance, under the ceiling.
import page
import extra/gestures
import ../camera
import ../coasting_plan
import ../cursor
import ../debrief
import ../rules/units { one_kmh }
import ../school/moor_line { moor_line }
import ../session
import ./frame { Frame }
import ./marks
import ./navigation
import ./plot
import ./restriction_marks
import ./track

// From the top down: the boards, the plot, the handle and the hillside.
const handle_y = 338.0
const height = 440.0

// The chart is drawn in real pixels, so that its text is the same size on any screen.
var width = 900.0
var pointers = gestures.Pointers.new()

live fastest = session.trace.points.max_by(point => point.speed)?.speed else 0

live frame = Frame {
  viewport: camera.shown,
  left: 38.0,
  right: @width - 10.0,
  top: 30.0 + restriction_marks.headroom(session.restriction),
  bottom: 292.0,
  top_speed: max(@fastest + 10 * one_kmh, 132 * one_kmh),
}

live side = track.Side.of(@frame, session.route, 378.0, 410.0)

fn position_at(x: F64) -> Int {
  @frame.meters_at(x.clamp(@frame.left, @frame.right)).round().to_int_clamped()
}

fn move_pointer(event: PointerEvent) {
  if @pointers.move(event) is some(motion) {
    follow(motion)
  } else if not event.touch {
    cursor.hover(position_at(event.x))
  }
}

fn tap(event: PointerEvent) {
  if marks.note_at(@frame, session.trace, debrief.notes, event.x, event.y) is some(note) {
    debrief.choose(note)
  } else {
    cursor.place(position_at(event.x))
  }
}

// The zoom comes first, since a view of the whole line has no room to move until it has zoomed.
fn follow(motion: gestures.Motion) {
  camera.zoom(motion.scale, @frame.meters_at(motion.x - motion.dx))
  camera.jump_to(camera.shown.moved(-motion.dx / @frame.pixels_per_meter()))
}

// A plain turn of the wheel is left to scroll the page.
fn turn_wheel(event: PointerEvent) {
  motion = gestures.wheel(event)
  if motion.scale == 1.0 and motion.dx.abs() <= motion.dy.abs() { return }
  event.prevent_default()
  follow(motion)
}

fn press_key(event: KeyEvent) {
  if event.key is "ArrowUp" | "ArrowDown" { return }
  motion = gestures.key(event, @frame.width(), height) else return
  event.prevent_default()
  follow(gestures.Motion { ..motion, x: motion.x + @frame.left })
}

pub view Chart() {
  task follow_width {
    await page.watch_rect("#chart", found => if found is some(box) {
      @width = max(box.width, 240.0)
    })
  }

  <navigation.Places/>
  <svg
    id="chart"
    class="chart"
    viewBox="0 0 {@width} {height}"
    role="img"
    aria-label="Speed by distance. The arrow keys move along the line, and + and - zoom."
    tabindex="0"
    on.pointerdown={@pointers.press(event)}
    on.pointermove={move_pointer(event)}
    on.pointerup={if @pointers.lift(event) { tap(event) }}
    on.pointerleave={cursor.hover(none)}
    on.pointercancel={@pointers.cancel(event)}
    on.dblclick={camera.zoom(2.5, @frame.meters_at(event.x))}
    on.wheel={turn_wheel(event)}
    on.keydown={press_key(event)}
  >
    <clipPath id="plot-clip">
      <rect x={@frame.left} width={@frame.width()} height={height}/>
    </clipPath>
    <plot.Grid frame={@frame}/>
    <g clip-path="url(#plot-clip)">
      if session.restriction is some(restriction) {
        <restriction_marks.Stretch frame={@frame} restriction={restriction}/>
      }
      <plot.Ceiling frame={@frame} line={session.route.line} ceiling={session.review.ceiling}/>
      <plot.Spells
        frame={@frame}
        trace={session.trace}
        ceiling={session.review.ceiling}
        spells={session.review.spells}
      />
      if debrief.topic == :coasting {
        <plot.Coasts frame={@frame} trace={session.trace} coasts={coasting_plan.coasts}/>
      }
      if session.shows_instructor {
        <plot.OtherRun frame={@frame} trace={session.instructor_trace}/>
      }
      <plot.Run frame={@frame} trace={session.trace}/>
      <track.Handle frame={@frame} trace={session.trace} middle={handle_y}/>
      <track.Ground side={@side} route={session.route} label_y={height - 10.0}/>
      if session.restriction is some(restriction) {
        <restriction_marks.Rails side={@side} route={session.route} restriction={restriction}/>
      }
      <track.Train side={@side} route={session.route} front={cursor.front}/>
      <circle class="cursor" cx={@frame.x(cursor.front)} cy={@frame.y(cursor.point.speed)} r="4"/>
      if debrief.chosen?.measure is some(measure) {
        <marks.Dimension frame={@frame} measure={measure}/>
      }
    </g>
    <marks.Pins
      frame={@frame}
      trace={session.trace}
      notes={debrief.notes}
      chosen={debrief.chosen_index}
    />
    <text class="unit" x={@frame.left - 4.0} y={handle_y - 9.0}>"power"</text>
    <text class="unit" x={@frame.left - 4.0} y={handle_y + 9.0}>"brake"</text>
    <plot.Boards frame={@frame} line={moor_line}/>
    if session.restriction is some(restriction) {
      <restriction_marks.Board frame={@frame} restriction={restriction}/>
    }
  </svg>
  <navigation.Overview top_speed={@frame.top_speed}/>
}
