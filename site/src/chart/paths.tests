import ./viewport { Viewport }

// One pixel is 10 m across, and 1 km/h up.
const small = Frame {
  viewport: Viewport { from: 0.0, to: 1000.0 },
  left: 0.0,
  right: 100.0,
  top: 0.0,
  bottom: 100.0,
  top_speed: 10_000,
}

test "a stop or a peak that's narrower than a pixel is still drawn" (spot: u8) {
  place = Int(spot) + 1
  expect curve(small, 0, 1000, at => if at == place { 0 } else { 5000 })
    .contains("{small.x(place)},100")
  expect curve(small, 0, 1000, at => if at == place { 9000 } else { 5000 })
    .contains("{small.x(place)},10")
}

test "a curve is cut to the view" {
  expect curve(small, 1001, 2000, _ => 5000) == ""
  expect curve(small, 999, 2000, _ => 5000) == "M99.9,50 L100,50"
}
