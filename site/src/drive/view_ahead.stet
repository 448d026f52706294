// The line ahead of a train that's being driven, with the run so far trailing behind it.
import ../chart/speed_chart { Layout, SpeedChart, frame_for }
import ../chart/viewport { Viewport }
import ../rules/units { one_kmh }
import ../session
import ./driving

const layout = Layout { height: 300.0, plot_bottom: 205.0, rails_top: 244.0, rails_bottom: 270.0 }
const meters_behind = 330.0
const meters_ahead = 1100.0

// The scale reaches this far above the train's speed.
const speed_to_spare = 5 * one_kmh

pub view ViewAhead() {
  var width = 760.0

  live train = driving.train
  live viewport = Viewport {
    from: @train.meters - meters_behind,
    to: @train.meters + meters_ahead,
  }.within(F64(session.route.line.length))

  live frame = frame_for(layout, @width, @viewport, @train.speed() + speed_to_spare)
  live trail = driving.log
    .filter(sample => sample.at > @frame.first() - 100)
    .map(sample => "{@frame.x(sample.at)},{@frame.y(sample.speed)}")

  <SpeedChart
    id="ahead"
    layout={layout}
    width={edit @width}
    frame={@frame}
    ceiling={driving.ceiling}
    front={@train.at()}
    aria-label="The line ahead"
  >
    view run() { <polyline class="run trail" points={@trail.join(" ")}/> }
    view on_train() {
      <circle class="cursor" cx={@frame.x(@train.at())} cy={@frame.y(@train.speed())} r="5"/>
    }
  </SpeedChart>
}
