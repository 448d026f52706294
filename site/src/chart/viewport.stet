// The part of the line that a chart shows, in meters.

// Near enough to read a stop to the meter.
pub const least_span = 120.0

pub data Viewport { from: F64, to: F64 }

pub fn Viewport.span(self) -> F64 { @to - @from }

pub fn Viewport.middle(self) -> F64 { (@from + @to) / 2.0 }
