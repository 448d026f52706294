// A temporary speed restriction, and the line as it is with one.
import ./limits { limit_for }
import ./line { Line, Zone }
import ./units { Speed }

// The rules are only ever given a line, so they treat a restriction as they do any other limit. Its
// zones are laid out afresh, since one that overlapped others would list a rise twice, or list one
// that never comes into force.
pub fn restricted(line: Line, restriction: Zone?) -> Line {
  works = restriction else return line
  overlapping = line.zones + [works]
  Line { ..line, zones: zones_of(List.filled_by(line.length, at => limit_for(overlapping, at, 0))) }
}

// A zone for each run of meters that have the same limit.
fn zones_of(limits: [Speed]) -> List<Zone> {
  var zones = List<Zone>(), from = 0
  for to in 1..=limits.size {
    if to < limits.size and limits[to] == limits[from] { continue }
    zones.push(Zone { from, to, limit: limits[from] })
    from = to
  }

  zones
}
