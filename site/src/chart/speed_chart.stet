// A chart of speed by distance, above the line seen from the side. The main chart and the desk's
// view ahead are each one of these.
import page
import ../rules/units { Speed, one_kmh }
import ../school/moor_line { moor_line }
import ../session
import ./frame { Frame }
import ./plot
import ./restriction_marks
import ./track
import ./viewport { Viewport }

// The pixels beside the plot for the speeds' labels, and above it for the line's boards. The
// overview and the key have the same side margins, in chart.css.
const left_margin = 38.0
const right_margin = 10.0
const top_margin = 30.0

const least_width = 240.0

// The scale always goes this high, which leaves room above the line's highest limit.
const least_top_speed = 132 * one_kmh

// The gradients are written this many pixels above the chart's foot.
const gradient_label_height = 10.0

// A chart's height, and how far down it the plot ends and the rails' strip lies, in pixels.
pub data Layout { height: F64, plot_bottom: F64, rails_top: F64, rails_bottom: F64 }

// The frame of a chart that's this many pixels wide, and whose scale has to reach `speed`.
pub fn frame_for(layout: Layout, width: F64, viewport: Viewport, speed: Int) -> Frame {
  Frame {
    viewport,
    left: left_margin,
    right: width - right_margin,
    top: top_margin + restriction_marks.headroom(),
    bottom: layout.plot_bottom,
    top_speed: max(speed, least_top_speed),
  }
}

// It's drawn in real pixels, so that its text is the same size on any screen, and it keeps `width`
// up to date for the caller's frame. The caller draws `run` over the ceiling, `on_train` over the
// train, and `labels` where they aren't cut off at the plot's sides.
pub view SpeedChart(
  id: Literal,
  layout: Layout,
  edit width: F64,
  frame: Frame,
  ceiling: [Speed],
  front: Int,
  run: view(),
  on_train: view(),
  labels: view(),
  ...svg,
) {
  live side = track.Side.of(frame, session.route, layout.rails_top, layout.rails_bottom)

  task follow_width {
    await page.watch_rect("#{id}", found => if found is some(box) {
      @width = max(box.width, least_width)
    })
  }

  <svg id={id} class="chart" viewBox="0 0 {@width} {layout.height}" role="img" ...>
    <clipPath id="{id}-clip">
      <rect x={frame.left} width={frame.width()} height={layout.height}/>
    </clipPath>
    <plot.Grid frame={frame}/>
    <g clip-path="url(#{id}-clip)">
      <restriction_marks.Stretch frame={frame}/>

      // The route's line has any restriction in its zones, so the dashed limits step down for it.
      <plot.Ceiling frame={frame} line={session.route.line} ceiling={ceiling}/>
      run()
      <track.Ground
        side={@side}
        route={session.route}
        label_y={layout.height - gradient_label_height}
      />
      <restriction_marks.Rails side={@side}/>
      <track.Train side={@side} route={session.route} front={front}/>
      on_train()
    </g>
    labels()

    // The round boards are the line's own, which a restriction neither adds to nor takes down. So
    // they come from the line without it, and it has a square board of its own.
    <plot.Boards frame={frame} line={moor_line}/>
    <restriction_marks.Board frame={frame}/>
  </svg>
}
