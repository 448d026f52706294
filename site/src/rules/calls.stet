// Where the train called at each of its stops.
import ./line { Line, Station }
import ./units { Position }

// A train that comes to rest further than this from the mark hasn't called at the station.
pub const call_reach = 100

// The train has to be able to stop at the station until it's beyond `binds_until`.
pub data Call { station: Station, rest: Position?, binds_until: Position }

// How far past the mark the train came to rest, which is negative if it stopped short.
pub fn Call.overrun(self) -> Int? { try @rest - @station.mark }

// `rests` is every position at which the train stood still.
pub fn calls_on(line: Line, rests: [Position]) -> List<Call> {
  claim are_calls_on(result, line, rests)

  List.filled_by(line.stops.size, i => {
    station = line.stops[i]
    rest = nearest_rest(rests, station.mark)

    // Nothing may leave the last station, so it binds all the way to the buffers.
    is_terminus = i == line.stops.size - 1
    Call {
      station,
      rest,
      binds_until: if is_terminus { line.length } else { rest else station.mark },
    }
  })
}

pub spec fn are_calls_on(calls: [Call], line: Line, rests: [Position]) -> Bool {
  calls.size == line.stops.size and every i, call in calls {
    call.station == line.stops[i]
      and is_nearest(call.rest, rests, call.station.mark)
      and call.binds_until == if i == calls.size - 1 { line.length } else { release_of(call) }
  }
}

// The train called where it stood nearest the mark, if it stood within 100 m of it at all.
spec fn is_nearest(chosen: Position?, rests: [Position], mark: Int) -> Bool {
  rest = chosen else return every other in rests { (other - mark).abs() > 100 }
  rests.has(rest)
    and (rest - mark).abs() <= 100
    and every other in rests { (rest - mark).abs() <= (other - mark).abs() }
}

spec fn release_of(call: Call) -> Int { call.rest else call.station.mark }

// A train that stops short may draw up to the mark, so the nearest rest is the one that counts.
fn nearest_rest(rests: [Position], mark: Position) -> Position? {
  claim is_nearest(result, rests, mark)

  nearest = try rests.min_by(rest => (rest - mark).abs())
  if (nearest - mark).abs() <= call_reach { nearest } else { none }
}
