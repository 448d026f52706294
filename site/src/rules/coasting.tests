import ./helpers { test_route, test_trace }
import ./line { Slope }

// Holds 72 km/h under power, and then brakes at 0.5 m/s² to stop at the mark.
fn to_halt() -> Trace { test_trace([(1600, 72, 1), (2600, 72, -4), (3000, 0, 0)]) }

const halt_approach = Approach { earliest: 1600, shut_off: 2600, end: 3000 }

fn cost_of(sooner: Int, slopes: [Slope] = []) -> Int? {
  (try coast(test_route(slopes: slopes), to_halt(), halt_approach, sooner)).cost(to_halt())
}

test "an approach runs from shutting off to taking power again" {
  trace = test_trace([
    (0, 60, 2),
    (200, 72, 0),
    (300, 71, 1),
    (500, 72, 0),
    (600, 70, -3),
    (1000, 36, 1),
    (2600, 72, -4),
    (3000, 0, 0),
  ])
  expect approaches_of(trace) == [
    Approach { earliest: 0, shut_off: 500, end: 1000 },
    Approach { earliest: 1000, shut_off: 2600, end: 3000 },
  ]
}

test "a run that never had power has nothing to shut off" {
  expect approaches_of(test_trace([(500, 72, 0), (600, 70, -3), (1000, 36, 0)])).is_empty()
}

test "shutting off where the driver did costs nothing" { expect cost_of(0) == 0 }

// A plain model in meters and seconds, which steps by the clock and shares no code with `coast`.
fn modeled_cost(sooner: Int, grade: F64) -> F64 {
  var at = 2600.0 - F64(sooner), speed = 20.0, seconds = 0.0
  while speed * speed < 3000.0 - at {
    speed -= (0.011574 + speed * speed / 18_000.0 + 9.81 * grade) * 0.001
    at += speed * 0.001
    seconds += 0.001
  }

  (seconds + speed / 0.5) - (F64(sooner) / 20.0 + 40.0)
}

test "the cost agrees with a model that steps by the clock" {
  for (sooner, grade) in [(200, 0), (1000, 0), (600, 10), (900, -2)] {
    slopes = [Slope { from: 0, to: 4000, grade }]
    cost = cost_of(sooner, slopes: slopes) else panic("that coast reaches the platform")
    expect (F64(cost) / 1000.0).is_near(modeled_cost(sooner, F64(grade) / 1000.0), 0.02)
  }
}

test "a coast that would stall on a climb, or begin before the approach, is refused" {
  expect cost_of(900, slopes: [Slope { from: 0, to: 4000, grade: 20 }]) is none
  expect cost_of(1000) is not none and cost_of(1001) is none
}

test "a coast that would fall below the next limit is refused" {
  trace = test_trace([(0, 40, 1), (950, 40, -2), (1000, 36, 1), (1400, 36, 1)])
  approach = approaches_of(trace)[0]
  expect coast(test_route(), trace, approach, 50) is not none
  expect coast(test_route(), trace, approach, 700) is none
}

test "the longest coast is the last step within the allowance" (allowance: u16) {
  sooner = longest_coast(test_route(), to_halt(), halt_approach, allowance / 10)
  expect cost_of(sooner) is some(cost) and cost <= allowance / 10
  if cost_of(sooner + step) is some(next) { expect next > allowance / 10 }
}

test "only the time and the energy under power are counted" {
  trace = test_trace([(0, 72, 1), (200, 72, 0), (300, 72, 2), (400, 72, -1), (500, 70, 0)])
  expect time_under_power(trace, 100, 500) == 10_000
  expect traction_energy(test_route(), trace, 100, 500) == 200 * (3000 + 5760)
}
