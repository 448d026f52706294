import ./helpers { Stride, test_route, test_trace, wild_trace }
import ./line { Grade, Slope, Train }

test "any run can be reviewed, and what's found in it agrees" (
  train: Train,
  grade: Grade,
  start: u8,
  strides: List<Stride>,
) {
  set_time_limit(120s)
  route = test_route(slopes: [Slope { from: 700, to: 2900, grade }], train: train)
  trace = wild_trace(start, strides)
  review = Review(route, trace)

  for application in review.applications {
    start_of_brake = application.stretch.start
    is_speeding = review.spells.any(spell => spell.stretch.has(start_of_brake))
    if application.verdict() == :late { expect is_speeding }
  }

  for rise in review.rises {
    if rise.early_at is some(at) { expect review.spells.any(spell => spell.stretch.has(at)) }
  }

  // Each time that the brake follows power, there's an approach from where the power came off.
  var shut_offs = List<Int>(), shut_off: Int? = none
  for at, point in trace.points {
    if point.notch > 0 { shut_off = at + 1 }
    if point.notch < 0 and point.speed > 0 and shut_off.take() is some(off) { shut_offs.push(off) }
  }

  expect approaches_of(trace).map(it => Int(it.shut_off)) == shut_offs

  for approach in review.approaches {
    sooner = coasting.longest_coast(route, trace, approach, 5000)
    found = coasting.coast(route, trace, approach, sooner) else panic("it was found to be possible")
    expect 0 <= found.cost(trace) <= 5000
  }
}

test "an approach is listed if the power could have come off 10 m sooner" {
  listed = [9, 10].map(meters => {
    trace = test_trace([(2600 - meters, 72, 1), (2600, 72, -4), (3000, 0, 0)])
    Review(test_route(), trace).approaches.size
  })

  expect listed == [0, 1]
}
