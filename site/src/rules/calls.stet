// Where the train called at each of its stops.
import ./line { Line, Station }
import ./stands { Stand }
import ./trace { Trace }
import ./units { Position }

// A train that stands further than this from the mark hasn't called at the station.
pub const call_reach = 100

// A stop may be this many meters short and still be on the mark. None past it is permitted.
pub const mark_tolerance = 5

// `stand` is none if the train missed the stop. It has to be able to stop at the station until it's
// beyond `binds_until`.
pub data Call { station: Station, stand: Stand?, binds_until: Position }

// How far past the mark the train stood, which is negative if it stopped short.
pub fn Call.overrun(self) -> Int? { try @stand?.at - @station.mark }

pub fn Call.is_short(self) -> Bool { @overrun() is some(past) and past < -mark_tolerance }

// Where the train stood, or the mark if it didn't.
pub fn Call.place(self) -> Position { @stand?.at else @station.mark }

// A log that begins at a platform says nothing about how the train stopped there.
pub fn Call.was_reached(self, trace: Trace) -> Bool { trace.first < @place() <= trace.last() }

// The run began at `start`.
pub fn calls_on(line: Line, start: Position, stands: [Stand]) -> List<Call> {
  claim are_calls_on(result, line, start, stands)

  List.filled_by(line.stops.size, i => {
    station = line.stops[i]
    stand = calling_stand(stands, station.mark)

    // Nothing may leave the last station, so it binds all the way to the buffers.
    is_terminus = i == line.stops.size - 1
    release = stand?.at else last_chance(line, start, station.mark)
    Call { station, stand, binds_until: if is_terminus { line.length } else { release } }
  })
}

// The calls of a train that's still being driven, and has got as far as `front`. One that has
// stopped short may yet draw up, so it's held as if it hadn't stopped until it's past the mark.
pub fn calls_so_far(line: Line, stands: [Stand], front: Position) -> List<Call> {
  claim result.size == line.stops.size and every i, call in result { call.station == line.stops[i] }

  // No station's curve is lifted before the train has stood on its mark or gone past it.
  claim every call in result {
    mark = call.station.mark
    if front <= mark <= line.length and (every it in stands { it.at < mark - 5 }) {
      call.binds_until >= mark
    }
  }

  // A train that has stood on the mark, or stopped short and gone past it, is free where it is.
  claim every i, call in result {
    mark = call.station.mark
    if i < result.size - 1
        and front > 0
        and (every it in stands { it.at <= front })
        and any it in stands {
          mark - 100 <= it.at <= mark and (it.at >= mark - 5 or front > mark)
        } {
      call.binds_until < front
    }
  }

  calls = calls_on(line, line.origin.mark, stands)
  List.filled_by(calls.size, i => {
    call = calls[i]
    stand = call.stand else return call
    if i == calls.size - 1 { return call }
    if call.is_short() and front <= call.station.mark {
      Call { ..call, binds_until: last_chance(line, line.origin.mark, call.station.mark) }
    } else {
      // It sets off within the meter where it stood, so that one is free too.
      Call { ..call, binds_until: max(stand.at - 1, 0) }
    }
  })
}

// A train that runs through is held for as long as it could still call, so that a worse overrun is
// never a shorter spell. A log that begins at the mark or past it says nothing of that stop.
fn last_chance(line: Line, start: Position, mark: Position) -> Position {
  if start < mark { min(mark + call_reach, line.length) } else { mark }
}

pub spec fn are_calls_on(calls: [Call], line: Line, start: Position, stands: [Stand]) -> Bool {
  calls.size == line.stops.size and every i, call in calls {
    call.station == line.stops[i]
      and is_call(call.stand, stands, call.station.mark)
      and call.binds_until == release_of(call, i == calls.size - 1, line, start)
  }
}

// A train that stood in the 100 m past the mark called where it first did. Of several stands at the
// call's place, it's the earliest that counts.
spec fn is_call(chosen: Stand?, stands: [Stand], mark: Int) -> Bool {
  if chosen is some(call)
      and (any it in stands { it.at == call.at and it.arrival < call.arrival }) {
    return false
  }

  has_overrun = any it in stands { mark < it.at <= mark + 100 }
  if not has_overrun { return is_nearest(chosen, stands, mark) }
  chosen is some(call)
    and stands.has(call)
    and mark < call.at <= mark + 100
    and every it in stands { it.at <= mark or it.at >= call.at }
}

// It's the stand that's nearest the mark, if there's any within 100 m of it.
spec fn is_nearest(chosen: Stand?, stands: [Stand], mark: Int) -> Bool {
  stand = chosen else return every other in stands { (other.at - mark).abs() > 100 }
  stands.has(stand)
    and (stand.at - mark).abs() <= 100
    and every other in stands { (stand.at - mark).abs() <= (other.at - mark).abs() }
}

spec fn release_of(call: Call, is_last: Bool, line: Line, start: Position) -> Int {
  if is_last { return line.length }
  if call.stand is some(stand) { return stand.at }
  if start >= call.station.mark { return call.station.mark }
  min(call.station.mark + 100, line.length)
}

// A train that stops short may draw up to the mark, so the nearest stand is the one that counts.
// But if it draws up too far, it has overrun, however near it was before.
fn calling_stand(stands: [Stand], mark: Position) -> Stand? {
  claim is_call(result, stands, mark)

  nearest_stand(stands.filter(it => it.at > mark), mark) else nearest_stand(stands, mark)
}

fn nearest_stand(stands: [Stand], mark: Position) -> Stand? {
  claim is_nearest(result, stands, mark)

  place = try stands.min_by(it => (it.at - mark).abs())?.at
  if (place - mark).abs() > call_reach { return none }
  stands.filter(it => it.at == place).min_by(it => it.arrival)
}
