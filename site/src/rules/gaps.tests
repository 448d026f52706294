import ./helpers { test_log }

test "a gap is trusted up to 3 s, and the longest is given" {
  gaps = [3000, 3001].map(time => {
    untrusted_gap([
      Sample { time: 0, at: 0, speed: 3600, notch: 0 },
      Sample { time, at: 30, speed: 3600, notch: 0 },
    ])
  })

  expect gaps == [none, 3001]
  expect untrusted_gap(test_log([
    (0, 0, 36, 0), (4, 40, 36, 0), (13, 130, 36, 0), (18, 180, 36, 0),
  ])) == 9000
}

test "a gap within a stand doesn't count, though the train creeps" {
  expect untrusted_gap(test_log([(0, 10, 0, 0), (30, 11, 0, 0), (31, 11, 3, 0)])) is none
  expect untrusted_gap(test_log([(0, 10, 0, 0), (30, 10, 0, 0), (35, 20, 14, 0)])) == 5000
}

test "a gap counts if it's between two stands, or shows a speed at either end" {
  for (at, first, last) in [(12, 0, 0), (10, 1, 0), (10, 0, 1)] {
    expect untrusted_gap(test_log([(0, 10, first, 0), (30, at, last, 0)])) == 30_000
  }
}
