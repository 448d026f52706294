// The line ahead of a train that's being driven, with the run so far trailing behind it.
import page
import ../chart/frame { Frame }
import ../chart/plot
import ../chart/restriction_marks
import ../chart/track
import ../chart/viewport { Viewport }
import ../rules/units { one_kmh }
import ../school/moor_line { moor_line }
import ../session
import ./driving

const height = 300.0
const meters_behind = 330.0
const meters_ahead = 1100.0

pub view ViewAhead() {
  var width = 760.0

  live train = driving.train
  live frame = Frame {
    viewport: Viewport {
      from: @train.meters - meters_behind,
      to: @train.meters + meters_ahead,
    }.within(F64(session.route.line.length)),
    left: 38.0,
    right: @width - 10.0,
    top: 30.0 + restriction_marks.headroom(session.restriction),
    bottom: 205.0,
    top_speed: max(@train.speed() + 5 * one_kmh, 132 * one_kmh),
  }

  live side = track.Side.of(@frame, session.route, 244.0, 270.0)
  live trail = driving.log
    .filter(sample => sample.at > @frame.first() - 100)
    .map(sample => "{@frame.x(sample.at)},{@frame.y(sample.speed)}")

  task follow_width {
    await page.watch_rect("#ahead", found => if found is some(box) {
      @width = max(box.width, 240.0)
    })
  }

  <svg
    id="ahead"
    class="chart"
    viewBox="0 0 {@width} {height}"
    role="img"
    aria-label="The line ahead"
  >
    <clipPath id="ahead-clip">
      <rect x={@frame.left} width={@frame.width()} height={height}/>
    </clipPath>
    <plot.Grid frame={@frame}/>
    <g clip-path="url(#ahead-clip)">
      if session.restriction is some(restriction) {
        <restriction_marks.Stretch frame={@frame} restriction={restriction}/>
      }
      <plot.Ceiling frame={@frame} line={session.route.line} ceiling={driving.ceiling}/>
      <polyline class="run trail" points={@trail.join(" ")}/>
      <track.Ground side={@side} route={session.route} label_y={height - 10.0}/>
      if session.restriction is some(restriction) {
        <restriction_marks.Rails side={@side} route={session.route} restriction={restriction}/>
      }
      <track.Train side={@side} route={session.route} front={@train.at()}/>
      <circle class="cursor" cx={@frame.x(@train.at())} cy={@frame.y(@train.speed())} r="5"/>
    </g>
    <plot.Boards frame={@frame} line={moor_line}/>
    if session.restriction is some(restriction) {
      <restriction_marks.Board frame={@frame} restriction={restriction}/>
    }
  </svg>
}
