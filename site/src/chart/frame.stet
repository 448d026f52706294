// Where things go in a chart, in pixels.
import ../rules/units { one_kmh }
import ./viewport { Viewport }

// The speed plot fills the box from `left` to `right` and from `top` to `bottom`.
pub data Frame { viewport: Viewport, left: F64, right: F64, top: F64, bottom: F64, top_speed: Int }

pub fn Frame.width(self) -> F64 { @right - @left }

pub fn Frame.height(self) -> F64 { @bottom - @top }

pub fn Frame.pixels_per_meter(self) -> F64 { @width() / @viewport.span() }

pub fn Frame.x(self, at: Int) -> F64 {
  (@left + (F64(at) - @viewport.from) * @pixels_per_meter()).round_to(1)
}

pub fn Frame.y(self, speed: Int) -> F64 {
  (@bottom - F64(speed) / F64(@top_speed) * @height()).round_to(1)
}

// The position, in meters, that's drawn at `x`.
pub fn Frame.meters_at(self, x: F64) -> F64 { @viewport.from + (x - @left) / @pixels_per_meter() }

// The whole meters that just cover what's shown.
pub fn Frame.first(self) -> Int { @viewport.from.floor().to_int_clamped() }

pub fn Frame.last(self) -> Int { @viewport.to.ceil().to_int_clamped() }

pub fn Frame.shows(self, at: Int) -> Bool { @viewport.from <= F64(at) <= @viewport.to }

// Round positions that are far enough apart for their labels.
pub fn Frame.distance_ticks(self) -> List<Int> {
  steps = [10, 20, 50, 100, 200, 500, 1000, 2000]
  step = steps.first_where(step => F64(step) * @pixels_per_meter() >= 64.0) else 5000
  multiples(step, @first(), @last()).filter(at => @shows(at))
}

pub fn Frame.speed_ticks(self) -> List<Int> {
  multiples(if @top_speed > 180 * one_kmh { 50 * one_kmh } else { 20 * one_kmh }, 0, @top_speed)
}

fn multiples(step: Int, low: Int, high: Int) -> List<Int> {
  first = low.ceil_div(step)
  List.filled_by(max(high / step - first + 1, 0), i => (first + i) * step)
}
