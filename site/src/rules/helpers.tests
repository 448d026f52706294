// A small line for tests, with numbers that are easy to work by hand, and logs of runs along it.
import ./line { Line, Slope, Station, Train, Zone }
import ./route { Route }
import ./samples { Notch, Sample }
import ./stands { Stand }
import ./trace { Trace }
import ./units { Position, Speed }

// 72 km/h is 20 m/s and 36 km/h is 10 m/s. On the level, this train takes 300 m to slow from one to
// the other, and 400 m to stop from 72.
pub const test_train = Train { length: 100, brake: 500 }

pub fn test_route(slopes: [Slope] = [], train: Train = test_train) -> Route {
  line = Line {
    name: "Test line",
    length: 4000,
    zones: [
      Zone { from: 0, to: 1000, limit: 7200 },
      Zone { from: 1000, to: 1500, limit: 3600 },
      Zone { from: 1500, to: 4000, limit: 7200 },
    ],
    slopes,
    origin: Station { name: "Start", mark: 0 },
    stops: [Station { name: "Halt", mark: 3000 }, Station { name: "End", mark: 3900 }],
  }

  Route(line, train)
}

// A log from each sample's seconds, position, km/h and notch.
pub fn test_log(rows: [(Int, Position, Int, Notch)]) -> List<Sample> {
  rows.map(((seconds, at, kmh, notch)) => sample(seconds * 1000, at, kmh, notch))
}

// A run through these positions, each with its speed in km/h and the notch that's then taken. Its
// times are those of a steady acceleration from each to the next.
pub fn test_trace(legs: [(Position, Int, Notch)]) -> Trace {
  var samples = List<Sample>(), time = 0
  for (at, kmh, notch) in legs {
    if samples.last() is some(last) { time += (at - last.at) * 720_000 / (last.speed + kmh * 100) }
    samples.push(sample(time, at, kmh, notch))
  }

  Trace(samples)
}

fn sample(time: Int, at: Position, kmh: Int, notch: Notch) -> Sample {
  Sample { time, at, speed: kmh * 100, notch }
}

// How far a generated sample is from the one before, and what it shows.
pub data Stride { milliseconds: u16, meters: u8, speed: Speed, notch: Notch }

// A loaded log needn't obey physics, so this one jumps about, as far as `end`.
pub fn wild_log(first: Sample, strides: [Stride], end: Position = 100_000) -> List<Sample> {
  var samples: List<Sample> = [first]
  for Stride { milliseconds, meters, speed, notch } in strides {
    last = samples[samples.size - 1]
    at = min(last.at + meters, end)
    samples.push(Sample { time: last.time + milliseconds, at, speed, notch })
  }

  samples
}

// Such a run on the test line, from a stand anywhere along it.
pub fn wild_trace(start: u8, strides: [Stride]) -> Trace {
  Trace(wild_log(sample(0, Int(start) * 15, 0, 1), strides, end: 4000))
}

// A restriction on the test line. Its places are multiples of 50 m, so that they often fall on the
// line's own boards and marks.
pub fn wild_restriction(places: (u8, u8), speed: u8) -> Zone {
  (first, second) = (Int(places.0) % 80 * 50, Int(places.1) % 80 * 50)
  Zone {
    from: min(first, second),
    to: max(first, second) + 50,
    limit: (Int(speed) % 111 + 10) * 100,
  }
}

// A stand at each of these places, for the rules that don't mind when it was.
pub fn stands_at(places: [Position]) -> List<Stand> {
  places.map(at => Stand { at, arrival: 0, crept: none, left: 0 })
}

// Places at and around the edges of the test line's stations, and a few between them.
const haunts: List<Position> = [
  0, 100, 101, 900, 1400, 2600, 2899, 2900, 2960, 3000, 3020, 3100, 3101, 3400, 3700, 3860, 3900,
  3950,
]

// A log that goes through some of those places, and stands at many. Each visit has a place, the
// tenths of a second since the last, a speed and a notch. About half of the speeds come to 0.
pub fn stopping_log(visits: [(u8, u8, u8, Notch)]) -> List<Sample> {
  places = visits.map(visit => haunts[Int(visit.0) % haunts.size]).sorted()
  var samples: List<Sample> = [sample(0, places.first() else 0, 0, 1)]
  for i, (_, tenths, kmh, notch) in visits {
    time = samples[samples.size - 1].time + Int(tenths) * 100
    speed = if kmh % 2 == 0 { 0 } else { Int(kmh) * 40 }
    samples.push(Sample { time, at: places[i], speed, notch })
  }

  samples
}
