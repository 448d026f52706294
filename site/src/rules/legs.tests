import ../school/moor_line { moor_line, school_train, usual_timetable }
import ../school/runs { sample_runs }
import ./helpers { stopping_log, test_log, test_route }
import ./route { Route }
import ./samples { Notch, Sample }
import ./timing { first_departure }

// A plain model of README.md's rules on stands and timekeeping, in seconds.
data Row { mark: Int, verdict: Verdict, in_hand: F64 }

fn model_departure(samples: [Sample], mark: Int) -> Sample? {
  stands = samples.filter(it => it.speed == 0 and (it.at - mark).abs() <= 100)
  last = try stands.last()
  after = samples[(try samples.find_last_where(it => it == last)) + 1..]
  if after.any(it => it.speed > 0 or it.at > last.at) { last } else { none }
}

// Each stand takes all the samples that it can, and the next is looked for after them.
fn model_arrival(samples: [Sample], place: Int) -> Int {
  first = samples.find_where(it => it.speed == 0) else panic("the train never stood there")
  if samples[first].at == place { return samples[first].time }
  later = samples[first..]
  next = later.find_where(it => it.speed > 0 or it.at - later[0].at > 1) else later.size
  model_arrival(later[next..], place)
}

fn model_rows(
  line: Line,
  times: [F64],
  samples: [Sample],
  trace: Trace,
  review: Review,
) -> List<Row> {
  departures = ([line.origin].list() + line.stops).map(it => model_departure(samples, it.mark))
  first = departures.find_where(it => it is not none) else return []
  var rows = List<Row>()
  for i in first..line.stops.size {
    offset = times[2 * first] - F64(departures[first]?.time else 0) / 1000.0
    (mark, place) = (line.stops[i].mark, review.calls[i].stand?.at)
    if not (trace.first < (place else mark) <= trace.last()) { continue }
    stop = place else {
      rows.push(Row { mark, verdict: :missed, in_hand: 0.0 })
      continue
    }

    arrived = F64(model_arrival(samples, stop)) / 1000.0 + offset
    var verdict = Verdict.on_time, in_hand = 0.0
    if (arrived + 0.501).floor() - times[2 * i + 1] > 30.0 { verdict = :behind_time }
    if departures[i + 1] is some(left) and times.get(2 * i + 2) is some(due_out) {
      if (F64(left.time) / 1000.0 + offset + 0.501).floor() < due_out { verdict = :left_early }
    }

    if departures[i] is some(off) and (i == 0 or review.calls[i - 1].stand is not none) {
      early = max(times[2 * i] - (F64(off.time) / 1000.0 + offset), 0.0)
      in_hand =
        max(times[2 * i + 1] - arrived - early - model_won(trace, review, off.at, stop), 0.0)
    }

    rows.push(Row { mark, verdict, in_hand })
  }

  rows
}

fn model_won(trace: Trace, review: Review, from: Int, to: Int) -> F64 {
  var won = 0.0
  for spell in review.spells.filter(it => from <= it.stretch.start < to) {
    for at in spell.stretch.start..spell.stretch.end {
      if review.ceiling[at] == 0 { continue }
      won += 360.0 / F64(review.ceiling[at]) - 360.0 / F64(trace.points[at].speed)
    }
  }

  won
}

fn check_against_model(route: Route, timetable: Timetable, samples: [Sample]) {
  trace = Trace(samples)
  review = Review(route, trace)
  times = timetable.times.map(time => F64(time) / 1000.0)
  expected = model_rows(route.line, times, samples, trace, review)
  found = first_departure(route.line, trace.stands)
      .map(start => legs_of(route.line, timetable, start, trace, review))
    else []
  expect found.map(it => (Int(it.call.station.mark), it.verdict()))
    == expected.map(it => (it.mark, it.verdict))
  for i, leg in found {
    expect (F64(leg.in_hand()) / 1000.0).is_near(expected[i].in_hand, 0.005)
  }
}

test "the sample runs' verdicts and time in hand match the model" {
  samples = sample_runs()[each(0..3)].samples
  check_against_model(Route(moor_line, school_train), usual_timetable, samples)
}

test "so do those of any log, with any timetable" (
  visits: List<(u8, u8, u8, Notch)>,
  first_leg: u8,
  dwell: u8,
  second_leg: u8,
) {
  set_time_limit(120s)
  due = (Int(first_leg) + 1) * 1000
  due_out = due + Int(dwell) % 60 * 1000
  timetable = Timetable([0, due, due_out, due_out + (Int(second_leg) + 1) * 1000])
  check_against_model(test_route(), timetable, stopping_log(visits))
}

test "a train that stands 101 m short and creeps leaves as ever, but has missed the stop" {
  samples = test_log([
    (0, 0, 0, 0), (300, 2899, 0, 0), (330, 2900, 0, 0), (390, 3500, 36, 0), (470, 3900, 0, 0),
  ])
  (route, trace) = (test_route(), Trace(samples))
  timetable = Timetable([0, 300_000, 330_000, 900_000])
  start = Start { leg: 0, time: 0 }
  legs = legs_of(route.line, timetable, start, trace, Review(route, trace))
  expect legs[0].verdict() == :missed and legs[0].left == 330_000 and legs[1].in_hand() == 0
}
