// Where the train called at each of its stops.
import ./line { Line, Station }
import ./samples { Time }
import ./trace { Trace }
import ./units { Position }

// A train that comes to rest further than this from the mark hasn't called at the station.
pub const call_reach = 100

// A stop may be this many meters short and still be on the mark. None past it is permitted.
pub const mark_tolerance = 5

// The train has to be able to stop at the station until it's beyond `binds_until`.
pub data Call { station: Station, rest: Position?, binds_until: Position }

// How far past the mark the train came to rest, which is negative if it stopped short.
pub fn Call.overrun(self) -> Int? { try @rest - @station.mark }

pub fn Call.is_short(self) -> Bool { @overrun() is some(past) and past < -mark_tolerance }

// Where the train came to rest, or the mark if it didn't.
pub fn Call.place(self) -> Position { @rest else @station.mark }

// When the train came to rest at its call, by the log's clock.
pub fn Call.arrival(self, trace: Trace) -> Time? {
  trace.arrival_at(try @rest) else panic("a train only calls at one of its stands")
}

// A log that begins at a platform says nothing about how the train stopped there.
pub fn Call.was_reached(self, trace: Trace) -> Bool { trace.first < @place() <= trace.last() }

// The run began at `start`, and `rests` has the place of each of its stands.
pub fn calls_on(line: Line, start: Position, rests: [Position]) -> List<Call> {
  claim are_calls_on(result, line, start, rests)

  List.filled_by(line.stops.size, i => {
    station = line.stops[i]
    rest = calling_place(rests, station.mark)

    // Nothing may leave the last station, so it binds all the way to the buffers.
    is_terminus = i == line.stops.size - 1
    release = rest else last_chance(line, start, station.mark)
    Call { station, rest, binds_until: if is_terminus { line.length } else { release } }
  })
}

// The calls of a train that's still being driven, and has got as far as `front`. One that has
// stopped short may yet draw up, so it's held as if it hadn't stopped until it's past the mark.
pub fn calls_so_far(line: Line, rests: [Position], front: Position) -> List<Call> {
  claim result.size == line.stops.size and every i, call in result { call.station == line.stops[i] }

  // No station's curve is lifted before the train has stood on its mark or gone past it.
  claim every call in result {
    mark = call.station.mark
    if front <= mark <= line.length and (every rest in rests { rest < mark - 5 }) {
      call.binds_until >= mark
    }
  }

  // A train that has stood on the mark, or stopped short and gone past it, is free where it is.
  claim every i, call in result {
    mark = call.station.mark
    if i < result.size - 1
        and front > 0
        and (every rest in rests { rest <= front })
        and any rest in rests {
          mark - 100 <= rest <= mark and (rest >= mark - 5 or front > mark)
        } {
      call.binds_until < front
    }
  }

  calls = calls_on(line, line.origin.mark, rests)
  List.filled_by(calls.size, i => {
    call = calls[i]
    rest = call.rest else return call
    if i == calls.size - 1 { return call }
    if call.is_short() and front <= call.station.mark {
      Call { ..call, binds_until: last_chance(line, line.origin.mark, call.station.mark) }
    } else {
      // It sets off within the meter where it stood, so that one is free too.
      Call { ..call, binds_until: max(rest - 1, 0) }
    }
  })
}

// A train that runs through is held for as long as it could still call, so that a worse overrun is
// never a shorter spell. A log that begins at the mark or past it says nothing of that stop.
fn last_chance(line: Line, start: Position, mark: Position) -> Position {
  if start < mark { min(mark + call_reach, line.length) } else { mark }
}

pub spec fn are_calls_on(calls: [Call], line: Line, start: Position, rests: [Position]) -> Bool {
  calls.size == line.stops.size and every i, call in calls {
    call.station == line.stops[i]
      and is_call(call.rest, rests, call.station.mark)
      and call.binds_until == release_of(call, i == calls.size - 1, line, start)
  }
}

// A train that stood in the 100 m past the mark called where it first did.
spec fn is_call(chosen: Position?, rests: [Position], mark: Int) -> Bool {
  has_overrun = any rest in rests { mark < rest <= mark + 100 }
  if not has_overrun { return is_nearest(chosen, rests, mark) }
  chosen is some(call)
    and rests.has(call)
    and mark < call <= mark + 100
    and every rest in rests { rest <= mark or rest >= call }
}

// It's the rest that's nearest the mark, if there's any within 100 m of it.
spec fn is_nearest(chosen: Position?, rests: [Position], mark: Int) -> Bool {
  rest = chosen else return every other in rests { (other - mark).abs() > 100 }
  rests.has(rest)
    and (rest - mark).abs() <= 100
    and every other in rests { (rest - mark).abs() <= (other - mark).abs() }
}

spec fn release_of(call: Call, is_last: Bool, line: Line, start: Position) -> Int {
  if is_last { return line.length }
  if call.rest is some(rest) { return rest }
  if start >= call.station.mark { return call.station.mark }
  min(call.station.mark + 100, line.length)
}

// A train that stops short may draw up to the mark, so the nearest rest is the one that counts. But
// if it draws up too far, it has overrun, however near it was before.
fn calling_place(rests: [Position], mark: Position) -> Position? {
  claim is_call(result, rests, mark)

  nearest_rest(rests.filter(rest => rest > mark), mark) else nearest_rest(rests, mark)
}

fn nearest_rest(rests: [Position], mark: Position) -> Position? {
  claim is_nearest(result, rests, mark)

  nearest = try rests.min_by(rest => (rest - mark).abs())
  if (nearest - mark).abs() <= call_reach { nearest } else { none }
}
