fn spells(speeds: [Speed], ceiling: [Speed]) -> List<(Int, Int, Int, Int)> {
  found = spells_of(speeds.map(speed => Point { speed }), ceiling)
  found.map(it => (Int(it.stretch.start), Int(it.stretch.end), Int(it.peak), Int(it.fastest)))
}

test "running exactly at the ceiling isn't speeding" {
  expect spells([50, 50, 40], [50, 50, 40]).is_empty()
}

test "a spell that runs from a limit onto a curve and into a lower limit is listed once" {
  expect spells([50, 54, 53, 49, 35, 30], [50, 50, 45, 38, 30, 30]) == [(1, 5, 3, 1)]
}

test "one meter within the ceiling makes two spells" {
  expect spells([51, 50, 52, 53], [50, 50, 50, 50]) == [(0, 1, 0, 0), (2, 4, 3, 3)]
}

// A meter takes 50 ms at 72 km/h, and 100 ms at 36.
test "speeding wins nothing outside the leg, or where no speed is permitted" {
  points = [7200, 7200, 7200, 1800, 7200, 7200].map(speed => Point { speed: Speed(speed) })
  expect time_won(points, [3600, 3600, 0, 3600, 3600, 3600], 1, 5) == 100
}
