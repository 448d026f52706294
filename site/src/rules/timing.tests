import ./calls { calls_on }
import ./helpers { test_log, test_route }

expect [418_400, 447_499, 447_500].map(time => nearest_second(time)) == [418_000, 447_000, 448_000]

// It stops 40 m short of Halt, draws up, and stands again 100 m past it. It sets off each time
// within the meter where it stood.
const shuffle = test_log([
  (0, 2900, 18, 0), (20, 2960, 0, 0), (30, 2960, 0, 0), (31, 2960, 1, 0), (49, 3000, 1, 0),
  (50, 3000, 0, 0), (60, 3000, 0, 0), (90, 3100, 0, 0), (95, 3100, 0, 0), (96, 3100, 1, 0),
  (99, 3101, 0, 0), (120, 3200, 36, 0),
])

test "a train arrives when it first stands at its call" {
  // It stands on the mark from 50 s, and again from 62 s. At 2900 m it was still moving.
  stands = stands_in(shuffle[..7].list() + test_log([(61, 3000, 1, 0), (62, 3000, 0, 0)]))
  expect stands.map(it => it.at) == [2960, 3000, 3000]
  expect calls_on(test_route().line, 2900, stands)[0].stand?.arrival == 50_000
}

test "it leaves when it last stands within 100 m of the mark, if it moves afterward" {
  left = List.filled_by(
    shuffle.size,
    i => departure_from(stands_in(shuffle[..i + 1]), 3000)?.time else 0,
  )
  expect left == [0, 0, 0, 30_000, 30_000, 0, 0, 0, 0, 95_000, 95_000, 95_000]
}

test "a train that creeps out of reach left as it did so, and one that creeps into reach leaves it" {
  creeps_out = test_log([(0, 3100, 0, 0), (5, 3100, 0, 0), (9, 3101, 0, 0)])
  expect departure_from(stands_in(creeps_out), 3000) == Departure { at: 3100, time: 5000 }
  creeps_in = test_log([(0, 2899, 0, 0), (5, 2900, 0, 0), (9, 2900, 0, 0), (20, 2950, 18, 0)])
  expect departure_from(stands_in(creeps_in), 3000) == Departure { at: 2900, time: 9000 }
  expect departure_from(stands_in(creeps_in[..3]), 3000) is none
}

test "the first departure is taken as on time, wherever it's from" {
  (line, timetable) = (test_route().line, Timetable([0, 200_000, 230_000, 300_000]))
  from_halt = first_departure(line, stands_in(shuffle)) else panic("it leaves Halt")
  expect from_halt.clock(timetable, 100_000) == 235_000

  whole = test_log([(0, 0, 0, 0), (30, 0, 0, 0), (330, 3000, 0, 0), (360, 3100, 36, 0)])
  from_origin = first_departure(line, stands_in(whole)) else panic("it leaves the origin")
  expect from_origin.clock(timetable, 100_000) == 70_000
}

test "passing through a station, or moving on from the last, sets no clock" {
  line = test_route().line
  expect first_departure(line, stands_in(test_log([(0, 0, 1, 0), (330, 3200, 36, 0)]))) is none
  expect first_departure(line, stands_in(test_log([(0, 3880, 0, 0), (9, 3890, 9, 0)]))) is none
}

test "a drive's clock starts again if the train stands within 100 m of the origin" {
  (line, timetable) = (test_route().line, Timetable([0, 200_000, 230_000, 300_000]))
  log = test_log([
    (0, 0, 0, 0), (10, 50, 36, 0), (20, 100, 0, 0), (30, 150, 36, 0), (40, 200, 0, 0),
  ])
  expect List.filled_by(
    log.size,
    i => clock_so_far(line, timetable, stands_in(log[..i + 1]), log[i].time),
  ) == [0, 10_000, 0, 10_000, 20_000]
}

test "a train is due out wherever it stands within 100 m of a stop, but not at the last" {
  (line, timetable) = (test_route().line, Timetable([0, 200_000, 230_000, 300_000]))
  stands = test_log([
    (0, 0, 0, 0), (0, 2899, 0, 0), (0, 2900, 0, 0), (0, 3000, 1, 0), (0, 3100, 0, 0),
    (0, 3900, 0, 0),
  ])
  expect stands.map(now => due_out_at(line, timetable, now) else 0)
    == [0, 0, 230_000, 0, 230_000, 0]
}
