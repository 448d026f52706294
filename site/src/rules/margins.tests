import ./calls { calls_on }
import ./ceiling { ceiling_of }
import ./helpers { test_route, test_trace }
import ./line { Line, Slope, Station }
import ./samples { Notch }

fn applications(legs: [(Position, Int, Notch)], route: Route = test_route()) -> List<Application> {
  trace = test_trace(legs)
  calls = calls_on(route.line, trace.first, trace.stands)
  applications_of(route, calls, ceiling_of(route, calls), trace)
}

// Brakes from 72 to 36 km/h, for which the last point on the level is at 700 m.
fn brake_at(at: Position, slopes: [Slope] = []) -> Application {
  applications([(0, 72, 0), (at, 72, -4), (at + 300, 36, 0)], route: test_route(slopes: slopes))[0]
}

test "the margin is the distance and the time to the last braking point" {
  application = brake_at(500)
  expect application.target == Target { at: 1000, speed: 3600 }
  expect application.margin() == 200 and application.margin_time() == 10_000
}

test "each verdict begins at its own margin" {
  verdicts = [299, 300, 640, 641, 700, 701].map(at => brake_at(at).verdict())
  expect verdicts == [:early, :good, :good, :tight, :tight, :late]
}

test "braking that's in good time on the level is late on a fall" {
  expect brake_at(600).margin() == 100
  expect brake_at(600, slopes: [Slope { from: 0, to: 4000, grade: -20 }]).margin() == -94
  expect brake_at(600, slopes: [Slope { from: 0, to: 4000, grade: 20 }]).margin() == 184
}

test "a fall between the brake and the target counts, though the brake went on on the level" {
  // The whole train passes over 2 m of fall, which takes 2 × 9.81 ÷ 0.5 = 39.2 m more.
  expect brake_at(600, slopes: [Slope { from: 750, to: 850, grade: -20 }]).margin() == 60
}

test "a stop just beyond a lower limit is the one that's braked for" {
  plain = test_route()
  line = Line { ..plain.line, stops: [Station { name: "Gate", mark: 1050 }] }
  found = applications([(0, 72, 0), (600, 72, -4), (1050, 0, 0)], route: Route(line, plain.train))
  expect found[0].target.station == "Gate" and found[0].margin() == 50
}

test "a brake that goes on after the board is late for that board" {
  expect brake_at(1100).target.at == 1000 and brake_at(1100).margin() == -400
}

test "a board is no longer missed once the train is back under its limit, or out of its zone" {
  slowed = applications([(900, 40, 0), (1100, 35, 1), (1200, 40, -1), (1300, 35, 0)])
  expect slowed[0].target.station == "Halt"
  beyond = applications([(900, 40, 0), (1700, 40, -1), (1800, 35, 0)])
  expect beyond[0].target.station == "Halt"
}

test "a touch of the brake far from any target only holds the speed" {
  found = applications([(1700, 72, -1), (1800, 70, 0), (2000, 70, 0)])
  expect found[0].verdict() == :holding and found[0].target.station == "Halt"
}

test "above the limit, only a late or a tight brake keeps its verdict" {
  verdicts = [100, 500, 680, 700].map(at => {
    applications([(0, 73, 0), (at, 73, -4), (at + 300, 36, 0)])[0].verdict()
  })

  expect verdicts == [:too_fast, :too_fast, :tight, :late]
  touch = applications([(1700, 74, -1), (1800, 70, 0), (2000, 70, 0)])[0]
  expect touch.verdict() == :too_fast and touch.is_holding() and touch.target.station == "Halt"
}

test "a long brake with nothing in sight isn't early for the next stop" {
  expect applications([(1700, 50, -2), (1800, 30, 0), (2000, 30, 0)])[0].verdict() == :holding
  expect applications([(2000, 50, -2), (2100, 30, 0), (2300, 30, 0)])[0].verdict() == :early
}

test "once the train has called short of the mark, it brakes for the next stop" {
  found = applications([(2500, 72, -4), (2950, 0, 2), (2980, 10, -1), (2990, 9, 0)])
  expect found.map(it => it.target.at) == [3000, 3900]
}

test "a brake that goes on beyond the mark is late for that stop" {
  found = applications([(2900, 18, 0), (3010, 18, -4), (3035, 0, 0)])
  expect found[0].target.station == "Halt" and found[0].margin() == -35
}

test "a brake that goes on beyond the mark is still late if the train then overruns too far to call" {
  found = applications([(2900, 54, 0), (3010, 54, -4), (3235, 0, 0)])
  expect found[0].target.station == "Halt" and found[0].margin() == -235
}

test "a board is a target right up to the meter before it" {
  for at in [970, 990, 999] {
    found = applications([(900, 45, 0), (at, 45, -4), (1200, 0, 0)])

    // From 12.5 to 10 m/s takes 56.25 m.
    expect found[0].target == Target { at: 1000, speed: 3600 } and found[0].margin() == 943 - at
  }
}

test "a limit that the train is already down to isn't a target" {
  expect applications([(900, 36, -1), (950, 30, 0)])[0].target.station == "Halt"
  expect applications([(900, 37, -1), (950, 30, 0)])[0].target.at == 1000
}

test "a dab of the brake is an application however short, and a meter's release makes two" {
  found = applications([(100, 72, -1), (101, 72, 0), (102, 72, -2), (104, 71, 0), (200, 71, 0)])
  expect found.map(it => it.stretch)
    == [Stretch { start: 100, end: 101 }, Stretch { start: 102, end: 104 }]
  expect found.map(it => it.margin()) == [600, 598]
}

test "a board that's behind is only blamed with over 20 s in hand for what's ahead" {
  // At 20 m/s the last point for Gate is at 1600 m, which is 20 s on from 1200.
  plain = test_route()
  line = Line { ..plain.line, stops: [Station { name: "Gate", mark: 2000 }] }
  aims = [1199, 1200].map(at => {
    applications(
      [(900, 72, 0), (at, 72, -4), (1600, 0, 0)],
      route: Route(line, plain.train),
    )[0].target.at
  })

  expect aims == [1000, 2000]
}

// The limit is 72 km/h all along these, and the next stop is far off.
test "a brake is too light from 5 km/h over, unless it was that far over as it went on" {
  verdicts = [(70, 76), (70, 77), (76, 77), (77, 85)].map(((first, last)) => {
    applications([(1700, first, -1), (1800, last, -1), (1900, 70, 0)])[0].verdict()
  })

  expect verdicts == [:holding, :too_light, :too_light, :too_fast]
}

test "speeding that turns serious once the brake is off doesn't make it too light" {
  expect applications([(1700, 70, -1), (1800, 77, 0), (1900, 85, 0)])[0].verdict() == :holding
}
