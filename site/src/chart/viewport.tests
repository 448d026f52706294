test "zooming keeps the point under the pointer, even when it reaches its limit" {
  start = Viewport { from: 1000.0, to: 2000.0 }
  expect start.zoomed(2.0, 1250.0, 9000.0) == Viewport { from: 1125.0, to: 1625.0 }
  expect start.zoomed(100.0, 1250.0, 9000.0) == Viewport { from: 1220.0, to: 1340.0 }
}

test "no gesture takes the view off the line" (moves: List<(i16, u8, u16)>) {
  var viewport = Viewport { from: 0.0, to: 9000.0 }
  for (meters, scale, fixed) in moves {
    viewport =
      viewport.moved(F64(meters)).zoomed(F64(scale) / 16.0, F64(fixed), 9000.0).within(9000.0)
    expect 0.0 <= viewport.from and viewport.to <= 9000.001 and viewport.span() > least_span - 0.001
  }
}
