import ../school/moor_line { moor_line, school_train }
import ./ceiling { ceiling_of }
import ./helpers { stands_at, test_route }
import ./route { Route }

// Where the train called at Halt, whose mark is at 3000 m, and the last meter that Halt binds it.
fn halt_after(places: [Position], start: Position = 0) -> (Int?, Int) {
  call = calls_on(test_route().line, start, stands_at(places))[0]
  (call.overrun(), call.binds_until)
}

test "a stand up to 100 m either side of the mark is a call" {
  expect halt_after([2900]) == (-100, 2900) and halt_after([3100]) == (100, 3100)
  expect halt_after([2899]).0 is none and halt_after([3101]).0 is none
}

test "of several stands up to the mark, the nearest is the call" {
  expect halt_after([0, 2950, 2998, 3140]) == (-2, 2998)
  expect halt_after([2996, 3000, 3101]) == (0, 3000)
}

test "the first stand in the 100 m past the mark is the call, wherever the train stood before" {
  expect halt_after([0, 2950, 2998, 3040]) == (40, 3040) and halt_after([2950, 3020]) == (20, 3020)
  expect halt_after([2996, 3004]) == (4, 3004) and halt_after([3000, 3100]) == (100, 3100)
  expect halt_after([2994, 3007]) == (7, 3007) and halt_after([2995, 3007]) == (7, 3007)
  expect halt_after([2990, 3010]) == (10, 3010) and halt_after([2990, 3050, 3080]) == (50, 3050)
  expect halt_after([2990, 3100]) == (100, 3100) and halt_after([2990, 3101]) == (-10, 2990)
}

test "a train that never calls is bound for 100 m past the mark, unless its log begins there" {
  expect halt_after([]) == (none, 3100) and halt_after([2899, 3101]) == (none, 3100)
  expect halt_after([], start: 2999) == (none, 3100)
  expect halt_after([], start: 3000) == (none, 3000) and halt_after([], start: 3050) == (none, 3000)
}

// The whole km/h that the desk permits at 4,280 m, at Birch Hollow's mark, and 50 m past it.
fn permitted_at_desk(places: [Position], front: Position) -> List<Int> {
  speeds =
    ceiling_of(Route(moor_line, school_train), calls_so_far(moor_line, stands_at(places), front))
  [4280, 4300, 4350].map(at => speeds[at] / 100)
}

test "at the desk a short stop changes nothing, until the front is past the mark" {
  expect permitted_at_desk([320], 4260) == [19, 0, 0]
  expect permitted_at_desk([320, 4260], 4260) == [19, 0, 0]
  expect permitted_at_desk([320, 4260, 4294], 4300) == [19, 0, 0]
  expect permitted_at_desk([320, 4260], 4301) == [100, 100, 100]
  expect permitted_at_desk([320, 4260, 4295], 4295) == [19, 100, 100]
}

test "at the desk a stand on the mark lifts the curve, and an overrun only puts it back behind" {
  expect permitted_at_desk([320, 4297], 4303) == [19, 100, 100]
  expect permitted_at_desk([320, 4297, 4304], 4304) == [19, 0, 100]
}

test "at the desk a train that never called is still held past the mark, as is any at the last stop" {
  expect permitted_at_desk([320, 4199], 4301) == [19, 0, 0]
  for place in [13_860, 13_900] {
    expect calls_so_far(moor_line, stands_at([320, place]), 13_901)[2].binds_until == 14_000
  }
}
