// A small line for tests, with numbers that are easy to work by hand.
import ./line { Line, Slope, Station, Train, Zone }
import ./route { Route }

// 72 km/h is 20 m/s and 36 km/h is 10 m/s. On the level, this train takes 300 m to slow from one to
// the other, and 400 m to stop from 72.
pub const test_train = Train { length: 100, brake: 500 }

pub fn test_route(slopes: [Slope] = [], train: Train = test_train) -> Route {
  line = Line {
    name: "Test line",
    length: 4000,
    zones: [
      Zone { from: 0, to: 1000, limit: 7200 },
      Zone { from: 1000, to: 1500, limit: 3600 },
      Zone { from: 1500, to: 4000, limit: 7200 },
    ],
    slopes,
    origin: Station { name: "Start", mark: 0 },
    stops: [Station { name: "Halt", mark: 3000 }, Station { name: "End", mark: 3900 }],
  }

  Route(line, train)
}
