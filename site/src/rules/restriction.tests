import ./helpers { Stride, test_route, test_trace, test_train, wild_restriction, wild_trace }
import ./review { Review }
import ./route { Route }
import ./targets { lower_limits }
import ./units { Position }

// The test line's own limits are 72 km/h, 36 from 1000 m, and 72 again from 1500.
fn route_with(from: Position, to: Position, kmh: Int, train: Train = test_train) -> Route {
  Route(restricted(test_route().line, Zone { from, to, limit: kmh * 100 }), train)
}

// Where the limit falls, and to how many km/h.
fn falls(route: Route) -> List<(Int, Int)> {
  lower_limits(route).map(board => (Int(board.at), board.speed / 100))
}

// Where the limit rises, and from how many km/h.
fn rises(route: Route) -> List<(Int, Int)> {
  review = Review(route, test_trace([(0, 10, 0), (4000, 10, 0)]))
  review.rises.map(it => (Int(it.board), it.limit / 100))
}

test "a place is read to the meter, from one end of the line to the other" {
  expect ["0", "0.001", ".45", " 1.4 ", "1.005", "1.4000", "14"].map(it => read_place(it, 14_000))
    == [0, 1, 450, 1400, 1005, 1400, 14_000]
  bad = each("", "-1", "-0.001", "14.001", "1.4005", "1,4", "1.4 km", "here", "9".repeat(30))
  expect read_place(bad, 14_000) is none
}

test "a speed is a whole number from 10 to 120" {
  expect ["10", " 50 ", "50.0", "120"].map(read_limit) == [1000, 5000, 5000, 12_000]
  expect read_limit(each("", "9", "121", "50.5", "-50", "slow", "9".repeat(18))) is none
}

test "a restriction holds from when the front reaches it until the rear has cleared it" {
  route = route_with(300, 500, 50)
  expect [299, 300, 599, 600].map(at => route.limits[at]) == [7200, 5000, 5000, 7200]
  expect falls(route) == [(300, 50), (1000, 36)] and rises(route) == [(500, 50), (1500, 36)]
}

test "a restriction never raises a limit" {
  route = route_with(800, 1800, 50)
  expect [900, 1200, 1700].map(at => route.limits[at]) == [5000, 3600, 5000]
  expect falls(route) == [(800, 50), (1000, 36)] and rises(route) == [(1500, 36), (1800, 50)]
  expect route_with(500, 2000, each(72, 120)).line == test_route().line
  expect route_with(1100, 1500, each(36, 50)).line == test_route().line
}

test "the line's boards within a lower restriction aren't braked for or listed" {
  route = route_with(800, 1800, each(20, 36))
  expect falls(route).map(it => it.0) == [800] and rises(route).map(it => it.0) == [1800]
}

test "a restriction that shares its ends with a zone has one fall and one rise" {
  route = route_with(1000, 1500, 20)
  expect falls(route) == [(1000, 20)] and rises(route) == [(1500, 20)]
}

// The test train is 100 m long.
test "a board only counts if the train's limit changes there, which a meter's gap allows" {
  (joined, apart) = (route_with(500, 900, 36), route_with(500, 899, 36))
  expect falls(joined) == [(500, 36)] and rises(joined) == [(1500, 36)]
  expect falls(apart) == [(500, 36), (1000, 36)] and rises(apart) == [(899, 36), (1500, 36)]
  expect falls(route_with(1600, 1700, 20)) == [(1000, 36), (1600, 20)]
  expect rises(route_with(1600, 1700, 20)) == [(1700, 20)]
}

test "a rise isn't listed if the line ends before the rear can clear it" {
  expect rises(route_with(3500, 3900, 20)) == [(1500, 36), (3900, 20)]
  expect rises(route_with(3500, 3901, 20)) == [(1500, 36)]
}

test "a restriction may be a meter long at either end of the line, or cover all of it" {
  expect [100, 101].map(at => route_with(0, 1, 10).limits[at]) == [1000, 7200]
  expect [3998, 3999, 4000].map(at => route_with(3999, 4000, 10).limits[at]) == [7200, 1000, 1000]
  expect route_with(0, 4000, 10).line.zones == [Zone { from: 0, to: 4000, limit: 1000 }]
}

test "under any restriction, each limit is the lower of the two, and speeding is found" (
  places: (u8, u8),
  speed: u8,
  train: Train,
  start: u8,
  strides: List<Stride>,
) {
  set_time_limit(120s)
  Zone { from, to, limit } = wild_restriction(places, speed)
  (route, plain) = (route_with(from, to, limit / 100, train: train), test_route(train: train))
  trace = wild_trace(start, strides)
  review = Review(route, trace)

  for at, own in plain.limits {
    is_within = from <= at and at - train.length < to
    expect route.limits[at] == if is_within { min(own, limit) } else { own }
    if is_within and at <= trace.last() and trace.points[at].speed > limit {
      expect review.spells.any(spell => spell.stretch.has(at))
    }
  }

  boards = review.rises.map(it => it.board)
  expect boards.is_sorted_by(at => at) and Set.of(boards).size == boards.size
}
