fn sample(seconds: Int, at: Position, kmh: Int, notch: Notch = 0) -> Sample {
  Sample { time: seconds * 1000, at, speed: kmh * 100, notch }
}

test "the meters between samples follow a steady deceleration" {
  trace = Trace([sample(0, 600, 72, notch: -2), sample(40, 1000, 0)])
  expect trace.first == 600 and trace.last() == 1000 and trace.duration() == 40_000
  expect trace.points[900] == Point { speed: 3600, notch: -2, reached: 20_000, left: 20_000 }
}

test "a stop keeps its arrival and its departure" {
  trace = Trace([
    sample(0, 0, 36, notch: -2),
    sample(19, 100, 2, notch: -2),
    sample(20, 100, 0, notch: -2),
    sample(50, 100, 0, notch: -2),
    sample(70, 200, 36, notch: 3),
  ])
  expect trace.points[100] == Point { speed: 0, notch: 3, reached: 20_000, left: 50_000 }
  expect trace.points[125] == Point { speed: 1800, notch: 3, reached: 60_000, left: 60_000 }
  expect trace.stands.map(it => it.at) == [100]
  expect [-5, 20_000, 50_000, 60_000, 99_000].map(time => trace.position_at(time))
    == [0, 100, 100, 125, 200]
  expect trace.time_between(0, 100) == 20_000 and trace.time_between(100, 200) == 20_000
}

test "a train that was logged under power standing leaves under that power" {
  trace = Trace([sample(0, 0, 0, notch: 4), sample(20, 100, 36, notch: 0)])
  expect trace.points[..100].all(point => point.notch == 4)
}

test "from stand to stand, the train gains speed for half the way and loses it for the other half" {
  trace = Trace([sample(0, 0, 0), sample(40, 200, 0)])
  expect [25, 100, 175].map(at => (Int(trace.points[at].speed), Int(trace.points[at].reached)))
    == [(1800, 10_000), (3600, 20_000), (1800, 30_000)]
  expect trace.stands.map(it => it.at) == [0, 200]
}

data Stride { milliseconds: u16, meters: u8, speed: Speed, notch: Notch }

test "any log gives a trace whose clock runs forward, and that invents no speed" (
  first: Stride,
  strides: List<Stride>,
) {
  var samples = [Sample { time: 0, at: first.meters, speed: first.speed, notch: 0 }].list()
  for stride in strides {
    last = samples[samples.size - 1]
    time = last.time + stride.milliseconds + 1
    samples.push(Sample {
      time,
      at: last.at + stride.meters,
      speed: stride.speed,
      notch: stride.notch,
    })
  }

  trace = Trace(samples)
  expect trace.last() == samples[samples.size - 1].at
  for at in trace.first..trace.last() {
    expect trace.points[at].reached <= trace.points[at].left <= trace.points[at + 1].reached
  }

  for i in 1..samples.size {
    (from, to) = (samples[i - 1], samples[i])
    for at in from.at + 1..to.at {
      speed = trace.points[at].speed
      if from.speed == 0 and to.speed == 0 {
        // From stand to stand, it's up to twice the average.
        expect 0 < speed <= (to.at - from.at) * 720_000 / (to.time - from.time) + 1
      } else {
        expect min(from.speed, to.speed) <= speed <= max(from.speed, to.speed)
      }
    }
  }
}

test "the last sample in a meter stands for it, unless the train stood or peaked there" {
  trace = Trace([
    sample(0, 10, 3), sample(1, 10, 2), sample(2, 10, 5, notch: 1),
    sample(3, 11, 5), sample(4, 11, 6), sample(5, 11, 1, notch: -1),
    sample(6, 12, 6), sample(7, 12, 4),
    sample(8, 13, 5), sample(9, 13, 0), sample(10, 13, 0), sample(11, 13, 2, notch: 2),
  ])
  expect trace.points[10..] == [
    Point { speed: 500, notch: 1, reached: 2000, left: 2000 },
    Point { speed: 600, notch: -1, reached: 5000, left: 5000 },
    Point { speed: 400, notch: 0, reached: 7000, left: 7000 },
    Point { speed: 0, notch: 2, reached: 9000, left: 11_000 },
  ]
}

test "a meter is only coasted if the handle is at 0 on both sides of it" {
  trace = Trace([
    sample(0, 0, 9, notch: 1), sample(1, 2, 9), sample(2, 4, 9), sample(3, 6, 9, notch: -1),
    sample(4, 8, 9), sample(5, 10, 9), sample(6, 10, 9, notch: 2),
  ])
  expect [0, 1, 2, 3, 4, 5, 6, 7, 8, 9, 10].filter(at => trace.points[at].is_coasting) == [2, 3, 8]
}

test "a train that was logged standing with no power leaves in the next sample's notch" {
  trace = Trace([sample(0, 0, 0, notch: each(0, -4)), sample(20, 100, 36, notch: 2)])
  expect trace.points.all(point => point.notch == 2)
}
