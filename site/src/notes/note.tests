import ../rules/coasting
import ../rules/helpers { test_route, wild_trace }
import ../rules/line { Grade, Slope, Train }
import ../rules/review { Review }
import ../rules/trace { Notch }
import ../rules/units { Speed }
import ./braking_notes
import ./coasting_notes
import ./power_notes
import ./speeding_notes
import ./stop_notes

test "any run can be put into words, and each of a topic's notes has its own id" (
  train: Train,
  grade: Grade,
  start: u8,
  strides: List<(u16, u8, Speed, Notch)>,
) {
  set_time_limit(120s)
  route = test_route(slopes: [Slope { from: 700, to: 2900, grade }], train: train)
  trace = wild_trace(start, strides)
  review = Review(route, trace)
  coasts = review.approaches.filter_map(it => coasting.coast(route, trace, it, coasting.step))
  reports = [
    speeding_notes.report(route, trace, review),
    braking_notes.report(route, review),
    power_notes.report(trace, review),
    coasting_notes.report(route, trace, review, coasts, coasts),
    stop_notes.report(trace, review),
  ]
  for report in reports {
    expect Set.of(report.notes.map(it => it.id)).size == report.notes.size
    expect report.notes.all(it => trace.first <= it.pin <= trace.last())
  }
}
