// What holds of the topics' notes for any run, tried on generated ones without opening the page.
// Each topic's own tests read its notes from the page.
import ../rules/coasting
import ../rules/helpers {
  Stride, stopping_log, test_log, test_route, test_trace, wild_restriction, wild_trace,
}
import ../rules/legs { legs_of }
import ../rules/line { Grade, Slope, Train, Zone }
import ../rules/restriction { restricted }
import ../rules/review { Review }
import ../rules/route { Route }
import ../rules/samples { Notch, Sample }
import ../rules/suggestions { suggestions_for }
import ../rules/timetable { Timetable }
import ../rules/timing { first_departure }
import ../rules/trace { Trace }
import ../rules/units { Position, Speed }
import ../wording
import ./acceleration_notes
import ./braking_notes
import ./coasting_notes
import ./note { Report }
import ./speeding_notes
import ./stop_notes
import ./timekeeping_notes

test "any run can be put into words, and each of a topic's notes has its own id" (
  train: Train,
  grade: Grade,
  start: u8,
  strides: List<Stride>,
) {
  set_time_limit(120s)
  route = test_route(slopes: [Slope { from: 700, to: 2900, grade }], train: train)
  trace = wild_trace(start, strides)
  review = Review(route, trace)
  coasts = review.approaches.filter_map(it => coasting.coast(route, trace, it, coasting.step))
  reports = [
    speeding_notes.report(route, trace, review),
    braking_notes.report(route, review),
    acceleration_notes.report(trace, review),
    coasting_notes.report(route, trace, review, [], coasts, coasts),
    stop_notes.report(trace, review),
  ]
  for report in reports {
    expect Set.of(report.notes.map(it => it.id)).size == report.notes.size
    expect report.notes.all(it => trace.first <= it.pin <= trace.last())
  }
}

test "under any restriction, a run can be put into words, and each note has its own id" (
  places: (u8, u8),
  speed: u8,
  train: Train,
  start: u8,
  strides: List<Stride>,
) {
  set_time_limit(120s)
  route = Route(restricted(test_route().line, wild_restriction(places, speed)), train)
  trace = wild_trace(start, strides)
  review = Review(route, trace)
  for report in [
    speeding_notes.report(route, trace, review),
    braking_notes.report(route, review),
    acceleration_notes.report(trace, review),
  ] {
    expect Set.of(report.notes.map(it => it.id)).size == report.notes.size
    expect report.notes.all(it => trace.first <= it.pin <= trace.last())
  }
}

// Places at the test line's boards and at its end, and up to a train's length from them.
const edges: List<Position> = [0, 400, 900, 980, 1000, 1500, 1520, 1600, 2200, 3920, 4000]

fn braking_and_acceleration(route: Route, trace: Trace) -> List<Report> {
  review = Review(route, trace)
  [braking_notes.report(route, review), acceleration_notes.report(trace, review)]
}

test "restrictions that hold a train to the same limits give the same Braking and Acceleration" (
  places: (u8, u8),
  speed: u8,
  train: Train,
  start: u8,
  strides: List<Stride>,
) {
  set_time_limit(120s)
  (first, second) = (edges[Int(places.0) % edges.size], edges[Int(places.1) % edges.size])
  (line, limit) = (test_route().line, [3600, 2000, 3600, 5000][Int(speed) % 4])

  // They all have one end at the first place.
  routes = ([second].list() + edges).filter(other => other != first).map(other => {
    Route(restricted(line, Zone { from: min(first, other), to: max(first, other), limit }), train)
  })

  trace = wild_trace(start, strides)
  for route in routes[1..].filter(
    it => it.limits == routes[0].limits and it.line != routes[0].line
  ) {
    expect braking_and_acceleration(route, trace) == braking_and_acceleration(routes[0], trace)
  }
}

test "any run with a departure can be timed, and only at stations that Stops lists" (
  visits: List<(u8, u8, u8, Notch)>,
) {
  set_time_limit(120s)
  (route, samples) = (test_route(), stopping_log(visits))
  trace = Trace(samples)
  review = Review(route, trace)
  start = first_departure(route.line, trace.stands) else return
  legs = legs_of(route.line, Timetable([0, 100_000, 120_000, 200_000]), start, trace, review)
  coasts = suggestions_for(route, trace, review.approaches, legs, 2000)
  expect coasting_notes.report(route, trace, review, legs, coasts, coasts).notes
    .all(it => not it.story.contains("in hand"))

  left = route.line.station(start.leg).mark
  stops = stop_notes.report(trace, review).notes.filter(it => it.id > left)
  expect timekeeping_notes.report(legs, true).notes
      .map(it => (it.id, it.pin, it.verdict == "Missed"))
    == stops.map(it => (it.id, it.pin, it.verdict == "Missed"))
}

// A train moves on by up to 3 m, stops, and stands for 30 s. It may creep into the next
// meter before its speed shows.
data Pause { meters: u8, creeps: Bool }

// A run that pauses like that from `from` on, and ends at End. It also gives how each stand began.
fn pausing_log(from: Int, pauses: [Pause]) -> (List<Sample>, List<Sample>) {
  var rows: List<(Int, Position, Int, Notch)> = [(0, 0, 0, 0)]
  var arrivals = copy rows
  var at = from
  var time = 300
  for pause in pauses.first_items(8) {
    at += pause.meters % 4
    arrivals.push((time + 1, at, 0, 0))
    rows += [(time, at, 1, 0), (time + 1, at, 0, 0), (time + 30, at, 0, 0)]
    if pause.creeps { at += 1 }
    rows.push((time + 31, at, 0, 0))
    time += 32
  }

  (
    test_log(rows + [(time, at, 1, 0), (time + 60, 3500, 36, 0), (time + 140, 3900, 0, 0)]),
    test_log(arrivals),
  )
}

test "a train only ever calls where it came to a stand, and arrives when it first did" (
  edge: u8,
  pauses: List<Pause>,
) {
  set_time_limit(120s)

  // The pauses begin just before one of the places at which Halt's verdict changes.
  (samples, arrivals) = pausing_log([2898, 2993, 2998, 3098][Int(edge) % 4], pauses)
  (route, timetable) = (test_route(), Timetable([0, 100_000, 120_000, 5_000_000]))
  trace = Trace(samples)
  review = Review(route, trace)
  start = first_departure(route.line, trace.stands) else panic("it leaves the origin")
  [to_halt, to_end] = legs_of(route.line, timetable, start, trace, review) else {
    panic("it reaches both stations")
  }

  place = to_halt.call.stand?.at else {
    expect arrivals.all(it => (it.at - 3000).abs() > 100) and to_end.in_hand() == 0
    return
  }

  arrival = arrivals.first_where(it => it.at == place)?.time
  expect arrival is not none and to_halt.arrived == arrival
  expect stop_notes.report(trace, review).notes[0].figures.last()?.value == arrival
}

type Kmh = Int where 1 <= it <= 300

test "on a level line, a full brake's distance is right or is a true bound, with no gradient in it" (
  train: Train,
  at: u8,
  kmh: Kmh,
) {
  route = test_route(train: train)
  review = Review(route, test_trace([(Int(at) * 15, kmh, -4), (Int(at) * 15 + 10, kmh, 0)]))
  note = braking_notes.report(route, review).notes[0]
  [.., full_brake, added] = note.figures else panic("a note has figures")

  // It's (v² − u²) ÷ 2a, in meters and seconds.
  (from, to) = (F64(kmh) / 3.6, F64(review.applications[0].target.speed) / 360.0)
  needed = (from * from - to * to) / (F64(train.brake) / 500.0)
  if full_brake.text == wording.meters(full_brake.value) {
    expect F64(full_brake.value).is_near(needed, 1.1) and added.text == "0 m"
  } else {
    expect F64(full_brake.value) < needed + 1.1 and added.text == "—"
  }

  expect not note.story.contains("climb") and not note.story.contains("fall")
}

test "a spell is put down to the curve from the very meter at which that's under the limit" (
  train: Train,
  grade: Grade,
) {
  set_time_limit(120s)
  route = test_route(slopes: [Slope { from: 600, to: 1000, grade }], train: train)
  ceiling = Review(route, test_trace([(0, 1, 0), (1, 1, 0)])).ceiling
  curve = ceiling.find_where(speed => speed < 7200) else panic("there's a lower limit")
  for at in [max(curve - 1, 0), curve, 999] {
    run = Trace([Sample { time: 0, at, speed: ceiling[at] + 1, notch: 0 }])
    expect speeding_notes.report(route, run, Review(route, run)).notes.map(it => it.title)
      == [if at < curve { "Over the 72 limit" } else { "Over the curve for the 36 limit" }]
  }
}
