import ./helpers { test_route, test_trace }
import ./samples { Notch }

// The 36 km/h limit ends at 1500 m, and the rear clears it at 1600.
fn meters_early(legs: [(Position, Int, Notch)]) -> List<Int?> {
  rises_of(test_route(), test_trace(legs)).map(it => it.meters_early())
}

test "power that's taken before the rear is clear is early by what's left of the train" {
  expect meters_early([(1400, 36, 0), (1529, 36, 4), (1800, 72, 0)]) == [70]
  expect meters_early([(1400, 36, 0), (1598, 36, 4), (1800, 72, 0)]) == [1]
}

test "waiting for the rear isn't early" {
  expect meters_early([(1400, 36, 0), (1599, 36, 4), (1800, 72, 0)]) == [none]
}

test "power that stays within the old limit isn't early" {
  expect meters_early([(1400, 20, 4), (1600, 36, 4), (1800, 72, 0)]) == [none]
}

test "rolling over the limit, or holding a speed above it, is speeding but not early power" {
  expect meters_early([(1400, 36, 0), (1800, 50, 0)]) == [none]
  expect meters_early([(1400, 40, 1), (1800, 40, 1)]) == [none]
}

test "a rise that the run never reached isn't listed" {
  expect meters_early([(0, 36, 0), (1499, 36, 0)]).is_empty()
  expect meters_early([(1700, 36, 0), (1900, 36, 0)]).is_empty()
}

test "a rise is listed from the meter at which the front reaches it, and a fall never is" {
  expect meters_early([(0, 36, 0), (1500, 36, 0)]) == [none]
  expect meters_early([(1499, 36, 4), (4000, 72, 0)]) == [100]
}

test "a rise is listed until the rear is clear of it, wherever the log begins" {
  expect meters_early([(1500, 36, 4), (4000, 72, 0)]) == [99]
  expect meters_early([(1599, 36, 4), (4000, 72, 0)]) == [none]
  expect meters_early([(1600, 36, 4), (4000, 72, 0)]).is_empty()
}
