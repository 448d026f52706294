// A small line for tests, with numbers that are easy to work by hand.
import ./line { Line, Slope, Station, Train, Zone }
import ./route { Route }
import ./samples { Notch, Sample }
import ./stands { Stand }
import ./trace { Trace }
import ./units { Position, Speed }

// 72 km/h is 20 m/s and 36 km/h is 10 m/s. On the level, this train takes 300 m to slow from one to
// the other, and 400 m to stop from 72.
pub const test_train = Train { length: 100, brake: 500 }

pub fn test_route(slopes: [Slope] = [], train: Train = test_train) -> Route {
  line = Line {
    name: "Test line",
    length: 4000,
    zones: [
      Zone { from: 0, to: 1000, limit: 7200 },
      Zone { from: 1000, to: 1500, limit: 3600 },
      Zone { from: 1500, to: 4000, limit: 7200 },
    ],
    slopes,
    origin: Station { name: "Start", mark: 0 },
    stops: [Station { name: "Halt", mark: 3000 }, Station { name: "End", mark: 3900 }],
  }

  Route(line, train)
}

// A run through these positions, each with its speed in km/h and the notch that's then taken.
pub fn test_trace(legs: [(Position, Int, Notch)]) -> Trace {
  var samples = List<Sample>(), time = 0
  for (at, kmh, notch) in legs {
    speed = kmh * 100
    if samples.last() is some(last) { time += (at - last.at) * 720_000 / (last.speed + speed) }
    samples.push(Sample { time, at, speed, notch })
  }

  Trace(samples)
}

// A loaded log needn't obey physics, so this one jumps about.
pub fn wild_trace(start: u8, strides: [(u16, u8, Speed, Notch)]) -> Trace {
  var samples: List<Sample> = [Sample { time: 0, at: Int(start) * 15, speed: 0, notch: 1 }]
  for (milliseconds, meters, speed, notch) in strides {
    last = samples[samples.size - 1]
    at = min(last.at + meters, 4000)
    samples.push(Sample { time: last.time + milliseconds, at, speed, notch })
  }

  Trace(samples)
}

// A log of a coasting train, from each sample's seconds, position and km/h.
pub fn test_samples(rows: [(Int, Position, Int)]) -> List<Sample> {
  rows.map(((seconds, at, kmh)) => Sample { time: seconds * 1000, at, speed: kmh * 100, notch: 0 })
}

// A stand at each of these places, for the rules that don't mind when it was.
pub fn stands_at(places: [Position]) -> List<Stand> {
  places.map(at => Stand { at, arrival: 0, crept: none, left: 0 })
}

// Places at and around the edges of the test line's stations, and a few between them.
const haunts: List<Position> = [
  0, 100, 101, 900, 1400, 2600, 2899, 2900, 2960, 3000, 3020, 3100, 3101, 3400, 3700, 3860, 3900,
  3950,
]

// A log that goes through some of those places, and stands at many. Each visit has a place, the
// tenths of a second since the last, a speed and a notch. About half of the speeds come to 0.
pub fn stopping_log(visits: [(u8, u8, u8, Notch)]) -> List<Sample> {
  places = visits.map(visit => haunts[Int(visit.0) % haunts.size]).sorted()
  var samples: List<Sample> = [Sample { time: 0, at: places.first() else 0, speed: 0, notch: 1 }]
  for i, (_, tenths, kmh, notch) in visits {
    time = samples[samples.size - 1].time + Int(tenths) * 100
    speed = if kmh % 2 == 0 { 0 } else { Int(kmh) * 40 }
    samples.push(Sample { time, at: places[i], speed, notch })
  }

  samples
}
