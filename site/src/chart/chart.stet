// The main chart: speed by distance, under the ceiling.
import page
import ../rules/units { one_kmh }
import ../session
import ./frame { Frame }
import ./plot
import ./viewport { Viewport }

const height = 330.0

// The chart is drawn in real pixels, so that its text is the same size on any screen.
var width = 900.0

live fastest = session.trace.points.max_by(point => point.speed)?.speed else 0

live frame = Frame {
  viewport: Viewport { from: 0.0, to: F64(session.route.line.length) },
  left: 38.0,
  right: @width - 10.0,
  top: 30.0,
  bottom: 300.0,
  top_speed: max(@fastest + 10 * one_kmh, 132 * one_kmh),
}

pub view Chart() {
  task follow_width {
    await page.watch_rect("#chart", found => if found is some(box) {
      @width = max(box.width, 240.0)
    })
  }

  <svg
    id="chart"
    class="chart"
    viewBox="0 0 {@width} {height}"
    role="img"
    aria-label="Speed by distance"
  >
    <clipPath id="plot-clip">
      <rect x={@frame.left} width={@frame.width()} height={height}/>
    </clipPath>
    <plot.Grid frame={@frame}/>
    <g clip-path="url(#plot-clip)">
      <plot.Ceiling frame={@frame} line={session.route.line} ceiling={session.review.ceiling}/>
      <plot.Spells
        frame={@frame}
        trace={session.trace}
        ceiling={session.review.ceiling}
        spells={session.review.spells}
      />
      <plot.Run frame={@frame} trace={session.trace}/>
    </g>
    <plot.Boards frame={@frame} line={session.route.line}/>
  </svg>
}
