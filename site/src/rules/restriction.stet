// A temporary speed restriction, and the line as it is with one.
import ./limits { limit_for }
import ./line { Line, Zone }
import ./units { Position, Speed, one_kmh }

pub const lowest_kmh = 10
pub const highest_kmh = 120

type Kilometers = Decimal(3)
type Whole = Decimal(0)

// Reads a place on the line in km, such as "1.4". One that isn't a whole meter is never rounded.
pub fn read_place(text: Str, line_length: Position) -> Position? {
  meters = (try Kilometers.read(text.trim())).units
  if 0 <= meters <= line_length { meters } else { none }
}

// Reads a whole number of km/h.
pub fn read_limit(text: Str) -> Speed? {
  kmh = (try Whole.read(text.trim())).units
  if lowest_kmh <= kmh <= highest_kmh { kmh * one_kmh } else { none }
}

// The rules are only ever given a line, so they treat a restriction as they do any other limit. Its
// zones are laid out afresh, since one that overlapped others would list a rise twice, or list one
// that never comes into force.
pub fn restricted(line: Line, restriction: Zone?) -> Line {
  works = restriction else return line
  overlapping = line.zones + [works]
  Line { ..line, zones: zones_of(List.filled_by(line.length, at => limit_for(overlapping, at, 0))) }
}

// A zone for each run of meters that have the same limit.
fn zones_of(limits: [Speed]) -> List<Zone> {
  var zones = List<Zone>(), from = 0
  for to in 1..=limits.size {
    if to < limits.size and limits[to] == limits[from] { continue }
    zones.push(Zone { from, to, limit: limits[from] })
    from = to
  }

  zones
}
