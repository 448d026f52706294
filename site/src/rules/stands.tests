import ./helpers { test_samples }
import ./units { Position }

// The second at which each stand begins, and its place.
fn stands_of(rows: [(Int, Position, Int)]) -> List<(Int, Int)> {
  stands_in(test_samples(rows)).map(it => (it.time / 1000, Int(it.at)))
}

test "a stand takes in the meter after its first sample's, and no more" {
  expect stands_of([(0, 10, 0), (1, 10, 0), (2, 11, 0), (3, 11, 0)]) == [(0, 10)]
  expect stands_of([(0, 10, 0), (1, 11, 0), (2, 12, 0), (3, 13, 0)]) == [(0, 10), (2, 12)]
  expect stands_of([(0, 10, 0), (1, 12, 0)]) == [(0, 10), (1, 12)]
}

test "a sample that shows any speed ends a stand" {
  expect stands_of([(0, 10, 0), (1, 10, 1), (2, 11, 0)]) == [(0, 10), (2, 11)]
  expect stands_of([(0, 10, 0), (1, 11, 0), (2, 11, 1), (3, 11, 0)]) == [(0, 10), (3, 11)]
  expect stands_of([(0, 10, 1), (1, 11, 1)]).is_empty()
}
