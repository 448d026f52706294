// The strips beneath the plot: the handle's position, and the line seen from the side.
import ../rules/line { Station }
import ../rules/route { Route }
import ../rules/trace { Trace }
import ../school/moor_line { platform_after_mark, platform_before_mark }
import ../wording
import ./frame { Frame }

const notch_height = 4.0
const carriage_length = 20

// Power stands above the line at `middle`, and the brake hangs below it.
pub view Handle(frame: Frame, trace: Trace, middle: F64) {
  live moves = moves_of(trace)

  <line class="neutral" x1={frame.left} x2={frame.right} y1={middle} y2={middle}/>
  for move in @moves key move.from {
    if move.to < frame.first() or move.from > frame.last() { continue }
    <rect
      class="notch"
      class.power={move.notch > 0}
      class.brake={move.notch < 0}
      x={frame.x(move.from)}
      y={middle - F64(max(move.notch, 0)) * notch_height}
      width={frame.x(move.to) - frame.x(move.from)}
      height={F64(move.notch.abs()) * notch_height}
    />
  }
}

data Move { from: Int, to: Int, notch: Int }

fn moves_of(trace: Trace) -> List<Move> {
  var moves = List<Move>(), from = 0
  for held in trace.points.chunks_by(point => point.notch) {
    if held[0].notch != 0 {
      moves.push(Move { from, to: from + held.size, notch: held[0].notch })
    }

    from += held.size
  }

  moves
}

// The hills are stretched to fill the strip, but never to more than this many times their height.
const most_stretch = 20.0

// The strip's rails lie between `top` and `bottom`.
pub data Side { frame: Frame, top: F64, bottom: F64, middle_height: F64, scale: F64 }

pub fn Side.of(frame: Frame, route: Route, top: F64, bottom: F64) -> Side {
  shown = route.heights[frame.first()..min(frame.last() + 1, route.heights.size)]
  (low, high) = (F64(shown.min() else 0), F64(shown.max() else 0))
  scale =
    min((bottom - top) / max(high - low, 1.0), frame.pixels_per_meter() * most_stretch / 1000.0)
  Side { frame, top, bottom, middle_height: (low + high) / 2.0, scale }
}

fn Side.y(self, route: Route, at: Int) -> F64 {
  height = F64(route.heights[at.clamp(0, route.line.length)])
  ((@top + @bottom) / 2.0 - (height - @middle_height) * @scale).round_to(1)
}

// A path along the rails, raised by `lift` pixels.
pub fn Side.along(self, route: Route, from: Int, to: Int, lift: F64 = 0.0) -> Text {
  (first, last) = (max(from, @frame.first()), min(to, @frame.last()))
  if first >= last { return "" }
  bends = route.line.slopes.flat_map(slope => [Int(slope.from), Int(slope.to)])
  corners = [first] + bends.filter(at => first < at < last) + [last]
  "M" + corners.map(at => "{@frame.x(at)},{@y(route, at) - lift}").join(" L")
}

// The hillside, with its gradients and platforms. Their names are written at `label_y`.
pub view Ground(side: Side, route: Route, label_y: F64) {
  live frame = side.frame
  live rails = side.along(route, 0, route.line.length)

  <path class="ground" d="{@rails} V{label_y + 10.0} H{@frame.x(@frame.first())} Z"/>
  <path class="rails" d={@rails}/>
  for slope in route.line.slopes key slope.from {
    (left, right) = (max(@frame.x(slope.from), @frame.left), min(@frame.x(slope.to), @frame.right))
    if right - left < 58.0 { continue }
    <text class="grade" x={(left + right) / 2.0} y={label_y}>
      {wording.gradient(slope.grade, 1)}
    </text>
  }
  for station in [route.line.origin] + route.line.stops key station.mark {
    <Platform side={side} route={route} station={station}/>
  }
}

view Platform(side: Side, route: Route, station: Station) {
  frame = side.frame
  (from, to) = (station.mark - platform_before_mark, station.mark + platform_after_mark)

  if to < frame.first() or from > frame.last() { return }

  name_x = frame.x((from + to) / 2).clamp(frame.left + 40.0, frame.right - 30.0)

  <path class="platform" d={side.along(route, from, to, lift: -4.0)}/>
  <line
    class="mark"
    x1={frame.x(station.mark)}
    x2={frame.x(station.mark)}
    y1={frame.top}
    y2={side.y(route, station.mark)}
  />

  // On a phone, the whole journey has no room for the name of the station that it starts from.
  if station != route.line.origin or frame.pixels_per_meter() > 0.04 {
    <text class="station" x={name_x} y={side.y(route, station.mark) + 15.0}>{station.name}</text>
  }
}

// The train is drawn to scale, and shades the part of the plot that it covers.
pub view Train(side: Side, route: Route, front: Int) {
  frame = side.frame
  rear = front - route.train.length
  is_near = frame.pixels_per_meter() > 0.5

  <rect
    class="footprint"
    x={frame.x(rear)}
    y={frame.top}
    width={frame.x(front) - frame.x(rear)}
    height={max(side.y(route, front).clamp(side.top, side.bottom) - frame.top, 0.0)}
  />
  if is_near {
    count = route.train.length / carriage_length
    for i in 0..count {
      (from, to) =
        (rear + route.train.length * i / count, rear + route.train.length * (i + 1) / count)
      if to < frame.first() or from > frame.last() { continue }
      <Carriage side={side} route={route} from={from} to={to} is_leading={i == count - 1}/>
    }
  } else {
    <path class="far-train" d={side.along(route, rear, front, lift: 3.5)}/>
  }
}

view Carriage(side: Side, route: Route, from: Int, to: Int, is_leading: Bool) {
  (x, y) = (side.frame.x(from), side.y(route, from))
  width = side.frame.x(to) - x
  tilt = (side.y(route, to) - y).atan2(width).to_degrees()
  nose = if is_leading { 7.0 } else { 0.0 }

  <g class="carriage" transform="translate({x} {y}) skewY({tilt})">
    <path d="M1,-2 V-13 H{width - nose} L{width},-6 V-2 Z"/>
    <line class="windows" x1="3" x2={width - nose - 2.0} y1="-9" y2="-9"/>
    if is_leading {
      <path class="nose" d="M{width - 4.0},-10 L{width},-6 V-2 H{width - 4.0} Z"/>
    }
  </g>
}
