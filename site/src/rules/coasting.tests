import ./helpers { test_route, test_trace }
import ./line { Grade, Slope }
import ./samples { Notch, Sample }

// Holds 72 km/h under power, and then brakes at 0.5 m/s² to stop at the mark.
fn to_halt() -> Trace { test_trace([(1600, 72, 1), (2600, 72, -4), (3000, 0, 0)]) }

const halt_approach = Approach { earliest: 1600, shut_off: 2600, end: 3000 }

fn cost_of(sooner: Int, slopes: [Slope] = []) -> Int? {
  (try coast(test_route(slopes: slopes), to_halt(), halt_approach, sooner)).cost(to_halt())
}

test "an approach runs from shutting off to taking power again" {
  trace = test_trace([
    (0, 60, 2),
    (200, 72, 0),
    (300, 71, 1),
    (500, 72, 0),
    (600, 70, -3),
    (1000, 36, 1),
    (2600, 72, -4),
    (3000, 0, 0),
  ])
  expect approaches_of(trace) == [
    Approach { earliest: 0, shut_off: 500, end: 1000 },
    Approach { earliest: 1000, shut_off: 2600, end: 3000 },
  ]
}

test "a run that never had power has nothing to shut off" {
  expect approaches_of(test_trace([(500, 72, 0), (600, 70, -3), (1000, 36, 0)])).is_empty()
}

test "shutting off where the driver did costs nothing" { expect cost_of(0) == 0 }

// A plain model in meters and seconds, which steps by the clock and shares no code with `coast`.
fn modeled_cost(sooner: Int, grade: F64) -> F64 {
  var at = 2600.0 - F64(sooner), speed = 20.0, seconds = 0.0
  while speed * speed < 3000.0 - at {
    speed -= (0.011574 + speed * speed / 18_000.0 + 9.81 * grade) * 0.001
    at += speed * 0.001
    seconds += 0.001
  }

  (seconds + speed / 0.5) - (F64(sooner) / 20.0 + 40.0)
}

test "the cost agrees with a model that steps by the clock" {
  for (sooner, grade) in [(200, 0), (1000, 0), (600, 10), (900, -2)] {
    slopes = [Slope { from: 0, to: 4000, grade }]
    cost = cost_of(sooner, slopes: slopes) else panic("that coast reaches the platform")
    expect (F64(cost) / 1000.0).is_near(modeled_cost(sooner, F64(grade) / 1000.0), 0.02)
  }
}

// A driver who keeps near 72 km/h by taking `pull` m/s² of power whenever the speed has sagged by
// `sag` m/s. The train's real drag is `drag_share` times the one that the page assumes.
data Sawtooth {
  pull: F64,
  sag: F64,
  grade: Grade = 0,
  drag_share: F64 = 1.0,
  logs_handle: Bool = false,
}

// `work` is the motors' energy for each kilogram.
data Driven { log: List<Sample>, seconds: F64, work: F64 }

// Drives to Halt by the clock, and takes no power beyond `shut_off`. The log has a sample a second,
// to the meter and to 0.1 km/h, and with `logs_handle` another at each move of the handle.
fn Sawtooth.drive(self, shut_off: Int) -> Driven {
  var at = 200.0, speed = 20.0, notch: Notch = 1, time = 0, work = 0.0, log = List<Sample>()
  while speed > 0.0 {
    before = notch
    if notch < 0 or speed * speed >= 3000.0 - at {
      notch = -4
    } else if at >= F64(shut_off) or speed >= 20.0 {
      notch = 0
    } else if speed <= 20.0 - @sag {
      notch = 2
    }

    if time % 1000 == 0 or (@logs_handle and notch != before) {
      log.push(logged(time, at, speed, notch))
    }

    pull = if notch > 0 { @pull } else { 0.0 }
    resistance = @drag_share * (0.011574 + speed * speed / 18_000.0) + 0.00981 * F64(@grade)
    speed += 0.002 * if notch < 0 { -0.5 } else { pull - resistance }
    at += speed * 0.002
    work += pull * speed * 0.002
    time += 2
  }

  Driven { log: log + [logged(time, at, 0.0, notch)], seconds: F64(time) / 1000.0, work }
}

fn logged(time: Int, at: F64, speed: F64, notch: Notch) -> Sample {
  tenths = (speed * 36.0).round().to_int_clamped()
  Sample { time, at: at.round().to_int_clamped(), speed: tenths * 10, notch }
}

// The page's cost and energy for shutting off at `from`, each as a share of what really happens
// when the run is driven again that way.
fn Sawtooth.accuracy(self, from: Int) -> (F64, F64) {
  route = test_route(slopes: [Slope { from: 0, to: 4000, grade: @grade }])
  (real, again) = (@drive(3000), @drive(from))
  run = Trace(real.log)
  approach = approaches_of(run)[0]
  found =
    coast(route, run, approach, approach.shut_off - from) else panic("it reaches the platform")
  energy = F64(traction_energy(route, run, from, approach.shut_off)) / 259_200.0
  (
    F64(found.cost(run)) / 1000.0 / (again.seconds - real.seconds),
    energy / (real.work - again.work),
  )
}

test "the cost and energy are right for a run that powers and coasts by turns, logged each second" {
  (pull, sag) = each((0.15, 0.3), (0.15, 0.8), (0.4, 0.8))
  driver = Sawtooth { pull, sag, grade: each(0, 4), logs_handle: each(false, true) }
  for from in [2200, 1600, 1000] {
    (cost, energy) = driver.accuracy(from)
    expect cost.is_near(1.0, 0.04)

    // This driver goes from power to the brake between two samples, which hides the last of it.
    is_last_hidden = (pull, sag) == (0.15, 0.8) and not driver.logs_handle
    expect if is_last_hidden { 0.93 < energy < 1.0 } else { energy.is_near(1.0, 0.04) }
  }
}

// Going by the assumed drag alone would be out by a third for the heavier train, and by far more
// for the freer one.
test "where the real train coasted, its log corrects the drag that's assumed" {
  driver = Sawtooth {
    pull: 0.4,
    sag: 0.6,
    drag_share: each(0.5, 1.5),
    logs_handle: each(false, true),
  }

  for from in [1600, 1000] { expect driver.accuracy(from).0.is_near(1.0, 0.08) }
}

test "a coast that would stall on a climb, or begin before the approach, is refused" {
  expect cost_of(900, slopes: [Slope { from: 0, to: 4000, grade: 20 }]) is none
  expect cost_of(1000) is not none and cost_of(1001) is none
}

test "a coast that would fall below the next limit is refused" {
  trace = test_trace([(0, 40, 1), (950, 40, -2), (1000, 36, 1), (1400, 36, 1)])
  approach = approaches_of(trace)[0]
  expect coast(test_route(), trace, approach, 50) is not none
  expect coast(test_route(), trace, approach, 700) is none
}

test "the longest coast is the last step within the allowance" (allowance: u16) {
  sooner = longest_coast(test_route(), to_halt(), halt_approach, allowance / 10)
  expect cost_of(sooner) is some(cost) and cost <= allowance / 10
  if cost_of(sooner + step) is some(next) { expect next > allowance / 10 }
}

test "only the time and the energy under power are counted" {
  trace = test_trace([
    (0, 72, 1), (200, 72, 0), (299, 72, 0), (300, 72, 2), (400, 72, 0), (450, 72, -1), (500, 70, 0),
  ])
  expect time_under_power(trace, 100, 500) == 10_000

  // The power may have come on anywhere in the meter before 300.
  expect traction_energy(test_route(), trace, 100, 500) == 201 * (3000 + 5760)
}

// Holds about 72 km/h under power, with a sample every 2 m that's out by so many 0.01 km/h.
fn steady_run(errors: [Int]) -> Trace {
  Trace(List.filled_by(errors.size, i => Sample {
    time: 100 * i,
    at: 200 + 2 * i,
    speed: 7200 + errors[i],
    notch: 1,
  }))
}

test "a speed whose last digit flickers takes no more energy than a steady one" {
  run = steady_run(List.filled_by(1001, i => 10 * (i % 2)))
  energy = traction_energy(test_route(), run, run.first, run.last())
  expect (F64(energy) / (2000.0 * 8760.0)).is_near(1.0, 0.01)
}

type SpeedError = Int where -50 <= it <= 50
type Climb = Int where 0 <= it <= 40

test "errors in the logged speed don't add up, however many there are" (
  errors: List<SpeedError>,
  grade: Climb,
) {
  run = steady_run(List.filled_by(501, i => errors.get(i % (errors.size + 1)) else 0))
  route = test_route(slopes: [Slope { from: 0, to: 4000, grade }])
  joules = F64(traction_energy(route, run, run.first, run.last())) / 259_200.0

  // For each kilogram, over 1 km. A speed that's 0.5 km/h out at each end is worth 5.6 J in all.
  expect joules.is_near(1000.0 * (0.0338 + 0.00981 * F64(grade)), 6.0)
}

test "power that came on between two samples is counted from the first of them" {
  run = test_trace([(0, 72, 0), (20, 73, 2), (40, 74, 2)])

  // From 72 to 74 km/h is 2,920,000, and the drag takes about 8,900 a meter.
  expect (traction_energy(test_route(), run, 0, 40) - 2_920_000 - 40 * 8900).abs() < 2000
}
