import ./helpers { test_route, wild_trace }
import ./line { Grade, Slope, Train }
import ./trace { Notch }

test "any run can be reviewed, and what's found in it agrees" (
  train: Train,
  grade: Grade,
  start: u8,
  strides: List<(u16, u8, Speed, Notch)>,
) {
  set_time_limit(120s)
  route = test_route(slopes: [Slope { from: 700, to: 2900, grade }], train: train)
  trace = wild_trace(start, strides)
  review = Review(route, trace)

  for application in review.applications {
    start_of_brake = application.stretch.start
    is_speeding = review.spells.any(spell => spell.stretch.has(start_of_brake))
    if application.verdict() == :late { expect is_speeding }
  }

  for clearance in review.clearances {
    if clearance.jumped_at is some(at) { expect review.spells.any(spell => spell.stretch.has(at)) }
  }

  for approach in review.approaches {
    sooner = coasting.longest_coast(route, trace, approach, 5000)
    found = coasting.coast(route, trace, approach, sooner) else panic("it was found to be possible")
    expect 0 <= found.cost(trace) <= 5000
  }
}
