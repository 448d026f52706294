// The part of the line that a chart shows, in meters.

// Near enough to read a stop to the meter.
pub const least_span = 120.0

pub data Viewport { from: F64, to: F64 }

pub fn Viewport.span(self) -> F64 { @to - @from }

pub fn Viewport.middle(self) -> F64 { (@from + @to) / 2.0 }

// The nearest viewport to this one that's no narrower than `least_span`, and stays on the line.
pub fn Viewport.within(self, length: F64) -> Viewport {
  span = @span().clamp(least_span, length)
  from = (@middle() - span / 2.0).clamp(0.0, length - span)
  Viewport { from, to: from + span }
}

pub fn Viewport.moved(self, meters: F64) -> Viewport {
  Viewport { from: @from + meters, to: @to + meters }
}

// Magnifies by `scale`, and keeps `fixed` where it is on the screen.
pub fn Viewport.zoomed(self, scale: F64, fixed: F64, length: F64) -> Viewport {
  span = (@span() / scale).clamp(least_span, length)
  from = fixed - (fixed - @from) * span / @span()
  Viewport { from, to: from + span }
}

// Part of the way to another viewport.
pub fn Viewport.toward(self, other: Viewport, share: F64) -> Viewport {
  Viewport { from: @from + (other.from - @from) * share, to: @to + (other.to - @to) * share }
}

// Shows the positions from one to the other, with room on each side.
pub fn around(from: Int, to: Int) -> Viewport {
  room = max(F64(to - from) * 0.22, 70.0)
  Viewport { from: F64(from) - room, to: F64(to) + room }
}
