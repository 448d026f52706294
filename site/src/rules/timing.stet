// When a log shows the train leaving, and how its times read on the timetable's clock.
import ./calls { call_reach }
import ./line { Line }
import ./samples { Sample, Time }
import ./stands { Stand, first_samples, last_sample, stands_cover, stands_in }
import ./timetable { Timetable }
import ./units { Position }

// The log's first departure, which is taken as on time: the leg that it begins, and when.
pub data Start { leg: Size, time: Time }

// What the timetable's clock reads at this time of the log's.
pub fn Start.clock(self, timetable: Timetable, time: Time) -> Int {
  timetable.due_out(@leg) + time - @time
}

// Arrivals and departures are judged to the nearest second, with halves going up.
pub fn nearest_second(time: Int) -> Int {
  claim result % 1000 == 0 and result - 500 <= time < result + 500

  (time + 500).floor_div(1000) * 1000
}

pub fn is_standing_near(sample: Sample, mark: Position) -> Bool {
  claim result == (sample.speed == 0 and mark - 100 <= sample.at <= mark + 100)

  sample.speed == 0 and (sample.at - mark).abs() <= call_reach
}

pub data Departure { at: Position, time: Time }

// Where and when the train last stood within reach of the mark, unless the log ends there.
pub fn departure_from(stands: [Stand], mark: Position) -> Departure? {
  (near, far) = (mark - call_reach, mark + call_reach)
  stand = try stands.last_where(it => it.at <= far and it.last_meter() >= near)

  // A train that creeps out of reach has left, though its stand goes on.
  if stand.last_meter() > far { return Departure { at: stand.at, time: try stand.crept } }
  Departure { at: stand.last_meter(), time: try stand.left }
}

// A train leaves at the last sample that shows it standing at the station. Any that follows shows
// it moving, or standing somewhere else, so it has left unless the log ends there.
pub proof fn leaves_as_logged(samples: [Sample], mark: Position) {
  require samples.is_sorted_by(it => it.at)
  claim is_departure(departure_from(stands_in(samples), mark), samples, mark)

  stands_cover(samples)
  (stands, firsts) = (stands_in(samples), first_samples(samples))
  k = stands.find_last_where(it => it.at <= mark + 100 and it.last_meter() >= mark - 100) else {
    prove every it in samples { not is_standing_near(it, mark) }
    return
  }

  // Any sample that reads 0 after this stand has ended is in a later one, which is out of reach.
  last = last_sample(samples, firsts[k])
  prove every later in last + 1..samples.size {
    if samples[later].speed == 0 {
      any j in k + 1..firsts.size { firsts[j] <= later <= last_sample(samples, firsts[j]) }
    }
  }

  prove every later in last + 1..samples.size { not is_standing_near(samples[later], mark) }
}

spec fn is_departure(departure: Departure?, samples: [Sample], mark: Position) -> Bool {
  if departure is some(it) {
    return any i in 0..samples.size - 1 {
      (samples[i].at, samples[i].time) == (it.at, it.time)
        and is_standing_near(samples[i], mark)
        and every later in i + 1..samples.size { not is_standing_near(samples[later], mark) }
    }
  }

  (every it in samples { not is_standing_near(it, mark) })
    or is_standing_near(samples[samples.size - 1], mark)
}

// No leg begins at the last station, so leaving that sets no clock.
pub fn first_departure(line: Line, stands: [Stand]) -> Start? {
  claim every leg in 0..(result?.leg else line.stops.size) {
    departure_from(stands, line.station(leg).mark) is none
  }

  claim if result is some(start) {
    start.leg < line.stops.size
      and departure_from(stands, line.station(start.leg).mark)?.time == start.time
  }

  for leg in 0..line.stops.size {
    if departure_from(stands, line.station(leg).mark) is some(departure) {
      return Start { leg, time: departure.time }
    }
  }

  none
}

// What the timetable's clock reads during a drive. It's 0:00 until the train has left, and again if
// it stands within reach of the origin, since then it has yet to leave.
pub fn clock_so_far(line: Line, timetable: Timetable, stands: [Stand], now: Time) -> Int {
  start = first_departure(line, stands) else return 0
  start.clock(timetable, now)
}

// When a train that's standing at a stop is due out. Wherever it stands within reach, it has called
// and has yet to leave.
pub fn due_out_at(line: Line, timetable: Timetable, now: Sample) -> Int? {
  stop = try line.stops.find_where(station => is_standing_near(now, station.mark))
  if stop + 1 < timetable.leg_count() { timetable.due_out(stop + 1) } else { none }
}
