import ./helpers { test_log }
import ./samples { Notch }
import ./units { Position }

// The second at which each stand begins, and its place.
fn stands_of(rows: [(Int, Position, Int, Notch)]) -> List<(Int, Int)> {
  stands_in(test_log(rows)).map(it => (it.arrival / 1000, Int(it.at)))
}

test "a stand takes in the meter after its first sample's, and no more" {
  expect stands_of([(0, 10, 0, 0), (1, 10, 0, 0), (2, 11, 0, 0), (3, 11, 0, 0)]) == [(0, 10)]
  expect stands_of([(0, 10, 0, 0), (1, 11, 0, 0), (2, 12, 0, 0), (3, 13, 0, 0)])
    == [(0, 10), (2, 12)]
  expect stands_of([(0, 10, 0, 0), (1, 12, 0, 0)]) == [(0, 10), (1, 12)]
}

test "a sample that shows any speed ends a stand" {
  expect stands_of([(0, 10, 0, 0), (1, 10, 1, 0), (2, 11, 0, 0)]) == [(0, 10), (2, 11)]
  expect stands_of([(0, 10, 0, 0), (1, 11, 0, 0), (2, 11, 1, 0), (3, 11, 0, 0)])
    == [(0, 10), (3, 11)]
  expect stands_of([(0, 10, 1, 0), (1, 11, 1, 0)]).is_empty()
}

test "a stand says when the train crept and when it left, unless the log ends in it" {
  log = test_log([
    (0, 10, 0, 0), (4, 10, 0, 0), (5, 11, 0, 0), (7, 11, 0, 0), (8, 12, 3, 0), (9, 13, 0, 0),
  ])
  expect stands_in(log) == [
    Stand { at: 10, arrival: 0, crept: 4000, left: 7000 },
    Stand { at: 13, arrival: 9000, crept: none, left: none },
  ]
}
