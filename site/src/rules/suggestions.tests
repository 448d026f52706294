import ./helpers { stopping_log, test_log, test_route }
import ./legs { legs_of }
import ./review { Review }
import ./samples { Notch, Sample }
import ./timetable { Booked, Timetable }
import ./timing { first_departure }

// The milliseconds that each approach's suggestion costs, and how much sooner it shuts off.
fn suggested(samples: [Sample], times: [Booked], to_spare: Size) -> List<(Int, Int)> {
  (route, trace) = (test_route(), Trace(samples))
  review = Review(route, trace)
  start = first_departure(route.line, trace.stands) else panic("the log has a departure")
  legs = legs_of(route.line, Timetable(times), start, trace, review)
  coasts = suggestions_for(route, trace, review.approaches, legs, to_spare)
  List.filled_by(
    coasts.size,
    i => (coasts[i].cost(trace), review.approaches[i].shut_off - coasts[i].from),
  )
}

const generous: List<Booked> = [0, 900_000, 900_000, 999_000]

// It brakes twice on the way to Halt, which it reaches at 330 s, and once more before the log ends.
const two_legs = test_log([
  (0, 0, 0, 4), (20, 100, 36, 1), (110, 1000, 36, -2), (130, 1100, 0, 4), (150, 1200, 36, 1),
  (310, 2800, 36, -2), (330, 3000, 0, -2), (360, 3000, 0, 4), (380, 3100, 36, 1),
  (430, 3600, 36, -2), (440, 3680, 22, -2),
])

test "a leg's approaches share its time in hand, but one on an unfinished leg has all that's spare" {
  free = suggested(two_legs, generous, 10_000)
  shared = suggested(two_legs, [0, 334_000, 360_000, 400_000], 10_000)
  expect free.size == 3 and free.all(it => it.0 > 2000)
  expect shared[..2] == suggested(two_legs, generous, 2000)[..2]
  expect shared[..2].all(it => 1500 < it.0 <= 2000) and shared[2] == free[2]
}

// Generated logs seldom have a coast that costs anything, so this goes through one that has.
test "whatever is in hand or to spare, the leg's two coasts keep within both" {
  (in_hand, to_spare) = (each(1..=24) * 1000, each(1, 2, 5, 10) * 1000)
  costs =
    suggested(two_legs, [0, 330_000 + in_hand, 360_000, 400_000], to_spare)[..2].map(it => it.0)
  expect 0 < costs.sum() <= in_hand and costs.all(cost => cost <= to_spare)
}

test "with none in hand nothing is suggested" {
  expect suggested(two_legs, [0, 330_000, 360_000, 400_000], 10_000)[..2] == [(0, 0), (0, 0)]
}

test "an approach that's on no finished leg has all that's spare, however late the train is" {
  times: List<Booked> = [0, 1000, 1000, 2000]

  // It calls 1 m past Halt's mark, and then brakes to another stand 99 m on before it leaves.
  onward =
    test_log([(365, 3020, 30, 1), (370, 3060, 30, -4), (380, 3100, 0, 4), (400, 3200, 36, 1)])
  moves_up = two_legs[..6].list() + test_log([(330, 3001, 0, -2), (360, 3001, 0, 4)]) + onward
  between = suggested(moves_up, times, 2000)[2]
  expect between.1 > 0 and between == suggested(moves_up, generous, 2000)[2]

  // After a stand on the mark, that other stand is the call, so the approach is on the leg.
  expect suggested(two_legs[..8].list() + onward, times, 2000)[2] == (0, 0)

  // It misses Halt, and the log ends before the next station.
  runs_through = two_legs[..5].list() + test_log([(390, 3600, 36, -2), (400, 3680, 22, -2)])
  expect suggested(runs_through, times, 2000).map(it => it.1 > 0) == [false, true]
}

test "on any log, no approach is on two legs, and each leg keeps within its time in hand" (
  visits: List<(u8, u8, u8, Notch)>,
  due: u8,
) {
  set_time_limit(120s)
  (route, samples) = (test_route(), stopping_log(visits))
  trace = Trace(samples)
  review = Review(route, trace)
  start = first_departure(route.line, trace.stands) else return
  time = (Int(due) + 1) * 1000
  legs = legs_of(route.line, Timetable([0, time, time, 2 * time]), start, trace, review)
  coasts = suggestions_for(route, trace, review.approaches, legs, 10_000)
  expect review.approaches.all(approach => legs.count(leg => is_on(approach, leg)) <= 1)
  expect legs.all(leg => cost_on(leg, review.approaches, coasts, trace) <= leg.in_hand())
}
