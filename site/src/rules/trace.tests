import ./helpers { Stride, test_log, wild_log }

test "the meters between samples follow a steady deceleration" {
  trace = Trace(test_log([(0, 600, 72, -2), (40, 1000, 0, 0)]))
  expect trace.first == 600 and trace.last() == 1000 and trace.duration() == 40_000
  expect trace.points[900] == Point { speed: 3600, notch: -2, reached: 20_000, left: 20_000 }
}

test "a stop keeps its arrival and its departure" {
  trace = Trace(test_log([
    (0, 0, 36, -2),
    (19, 100, 2, -2),
    (20, 100, 0, -2),
    (50, 100, 0, -2),
    (70, 200, 36, 3),
  ]))
  expect trace.points[100] == Point { speed: 0, notch: 3, reached: 20_000, left: 50_000 }
  expect trace.points[125] == Point { speed: 1800, notch: 3, reached: 60_000, left: 60_000 }
  expect trace.stands.map(it => it.at) == [100]
  expect [-5, 20_000, 50_000, 60_000, 99_000].map(time => trace.position_at(time))
    == [0, 100, 100, 125, 200]
  expect trace.time_between(0, 100) == 20_000 and trace.time_between(100, 200) == 20_000
}

test "a train that was logged under power standing leaves under that power" {
  trace = Trace(test_log([(0, 0, 0, 4), (20, 100, 36, 0)]))
  expect trace.points[..100].all(point => point.notch == 4)
}

test "from stand to stand, the train gains speed for half the way and loses it for the other half" {
  trace = Trace(test_log([(0, 0, 0, 0), (40, 200, 0, 0)]))
  expect [25, 100, 175].map(at => (Int(trace.points[at].speed), Int(trace.points[at].reached)))
    == [(1800, 10_000), (3600, 20_000), (1800, 30_000)]
  expect trace.stands.map(it => it.at) == [0, 200]
}

test "any log gives a trace whose clock runs forward, and that invents no speed" (
  first: Stride,
  strides: List<Stride>,
) {
  samples = wild_log(Sample { time: 0, at: first.meters, speed: first.speed, notch: 0 }, strides)
  trace = Trace(samples)
  expect trace.last() == samples[samples.size - 1].at
  for at in trace.first..trace.last() {
    expect trace.points[at].reached <= trace.points[at].left <= trace.points[at + 1].reached
  }

  for i in 1..samples.size {
    (from, to) = (samples[i - 1], samples[i])
    for at in from.at + 1..to.at {
      speed = trace.points[at].speed
      if from.speed == 0 and to.speed == 0 {
        // From stand to stand, it's up to twice the average.
        expect 0 < speed <= (to.at - from.at) * 720_000 / max(to.time - from.time, 1) + 1
      } else {
        expect min(from.speed, to.speed) <= speed <= max(from.speed, to.speed)
      }
    }
  }
}

test "the last sample in a meter stands for it, unless the train stood or peaked there" {
  trace = Trace(test_log([
    (0, 10, 3, 0), (1, 10, 2, 0), (2, 10, 5, 1),
    (3, 11, 5, 0), (4, 11, 6, 0), (5, 11, 1, -1),
    (6, 12, 6, 0), (7, 12, 4, 0),
    (8, 13, 5, 0), (9, 13, 0, 0), (10, 13, 0, 0), (11, 13, 2, 2),
  ]))
  expect trace.points[10..] == [
    Point { speed: 500, notch: 1, reached: 2000, left: 2000 },
    Point { speed: 600, notch: -1, reached: 5000, left: 5000 },
    Point { speed: 400, notch: 0, reached: 7000, left: 7000 },
    Point { speed: 0, notch: 2, reached: 9000, left: 11_000 },
  ]
}

test "a meter is only coasted if the handle is at 0 on both sides of it" {
  trace = Trace(test_log([
    (0, 0, 9, 1), (1, 2, 9, 0), (2, 4, 9, 0), (3, 6, 9, -1),
    (4, 8, 9, 0), (5, 10, 9, 0), (6, 10, 9, 2),
  ]))
  expect [0, 1, 2, 3, 4, 5, 6, 7, 8, 9, 10].filter(at => trace.points[at].is_coasting) == [2, 3, 8]
}

test "a train that was logged standing with no power leaves in the next sample's notch" {
  trace = Trace(test_log([(0, 0, 0, each(0, -4)), (20, 100, 36, 2)]))
  expect trace.points.all(point => point.notch == 2)
}
