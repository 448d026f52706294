// When a log shows the train leaving, and how its times read on the timetable's clock.
import ./calls { call_reach }
import ./line { Line }
import ./samples { Sample, Time }
import ./timetable { Timetable }
import ./units { Position }

// The log's first departure, which is taken as on time: the leg that it begins, and when.
pub data Start { leg: Size, time: Time }

// What the timetable's clock reads at this time of the log's.
pub fn Start.clock(self, timetable: Timetable, time: Time) -> Int {
  timetable.due_out(@leg) + time - @time
}

// Arrivals and departures are judged to the nearest second, with halves going up.
pub fn nearest_second(time: Int) -> Int {
  claim result % 1000 == 0 and result - 500 <= time < result + 500

  (time + 500).floor_div(1000) * 1000
}

pub fn is_standing_near(sample: Sample, mark: Position) -> Bool {
  claim result == (sample.speed == 0 and mark - 100 <= sample.at <= mark + 100)

  sample.speed == 0 and (sample.at - mark).abs() <= call_reach
}

// Where the samples from one position to another begin and end. A log can have a million, and is
// timed again at each move of the train's sliders, so this searches by halves.
fn indexes_between(samples: [Sample], first: Int, last: Int) -> (Size, Size) {
  claim if samples.is_sorted_by(it => it.at) {
    every i, it in samples { (result.0 <= i < result.1) == (first <= it.at <= last) }
  }

  (samples.partition_point(it => it.at < first), samples.partition_point(it => it.at <= last))
}

// The last sample that shows the train standing at the station. Any that follows shows it moving,
// or standing somewhere else, so it has left unless the log ends there.
pub fn departure_from(samples: [Sample], mark: Position) -> Sample? {
  claim if samples.is_sorted_by(it => it.at) { is_departure(result, samples, mark) }

  (from, to) = indexes_between(samples, mark - call_reach, mark + call_reach)
  for i in reverse from..to {
    if samples[i].speed == 0 {
      return if i + 1 < samples.size { samples[i] } else { none }
    }
  }

  none
}

spec fn is_departure(departure: Sample?, samples: [Sample], mark: Position) -> Bool {
  if departure is some(sample) {
    return is_standing_near(sample, mark) and any i in 0..samples.size - 1 {
      samples[i] == sample
        and every later in i + 1..samples.size { not is_standing_near(samples[later], mark) }
    }
  }

  (every it in samples { not is_standing_near(it, mark) })
    or is_standing_near(samples[samples.size - 1], mark)
}

// No leg begins at the last station, so leaving that sets no clock.
pub fn first_departure(line: Line, samples: [Sample]) -> Start? {
  claim every leg in 0..(result?.leg else line.stops.size) {
    departure_from(samples, line.station(leg).mark) is none
  }

  claim if result is some(start) {
    start.leg < line.stops.size
      and departure_from(samples, line.station(start.leg).mark)?.time == start.time
  }

  for leg in 0..line.stops.size {
    if departure_from(samples, line.station(leg).mark) is some(sample) {
      return Start { leg, time: sample.time }
    }
  }

  none
}

// What the timetable's clock reads at the end of a drive's log so far. It's 0:00 until the train
// has left, and again if it stands within reach of the origin, since then it has yet to leave.
pub fn clock_so_far(line: Line, timetable: Timetable, samples: [Sample]) -> Int {
  (some(start), some(now)) = (first_departure(line, samples), samples.last()) else return 0
  start.clock(timetable, now.time)
}

// When a train that's standing at a stop is due out. Wherever it stands within reach, it has called
// and has yet to leave.
pub fn due_out_at(line: Line, timetable: Timetable, now: Sample) -> Int? {
  stop = try line.stops.find_where(station => is_standing_near(now, station.mark))
  if stop + 1 < timetable.leg_count() { timetable.due_out(stop + 1) } else { none }
}
