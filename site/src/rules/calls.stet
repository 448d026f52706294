// Where the train called at each of its stops.
import ./line { Line, Station }
import ./units { Position }

// A train that comes to rest further than this from the mark hasn't called at the station.
pub const call_reach = 100

// The train has to be able to stop at the station until it's beyond `binds_until`.
pub data Call { station: Station, rest: Position?, binds_until: Position }

// How far past the mark the train came to rest, which is negative if it stopped short.
pub fn Call.overrun(self) -> Int? { try @rest - @station.mark }

// `rests` is every position at which the train stood still.
pub fn calls_on(line: Line, rests: [Position]) -> List<Call> {
  claim result.size == line.stops.size
  claim every i, call in result { call.station == line.stops[i] }

  List.filled_by(line.stops.size, i => {
    station = line.stops[i]
    rest = nearest_rest(rests, station.mark)

    // Nothing may leave the last station, so it binds all the way to the buffers.
    is_terminus = i == line.stops.size - 1
    Call {
      station,
      rest,
      binds_until: if is_terminus { line.length } else { rest else station.mark },
    }
  })
}

// A train that stops short may draw up to the mark, so the nearest rest is the one that counts.
fn nearest_rest(rests: [Position], mark: Position) -> Position? {
  nearest = try rests.min_by(rest => (rest - mark).abs())
  if (nearest - mark).abs() <= call_reach { nearest } else { none }
}
