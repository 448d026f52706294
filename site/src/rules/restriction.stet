// A temporary speed restriction, and the line as it is with one.
import ./limits { limit_for }
import ./line { Line, Train, Zone }
import ./review { Review }
import ./route { Route }
import ./trace { Trace }
import ./units { Position, Speed, one_kmh }

pub const lowest_kmh = 10
pub const highest_kmh = 120

type Kilometers = Decimal(3)
type Whole = Decimal(0)

// Reads a place on the line in km, such as "1.4". One that isn't a whole meter is never rounded.
pub fn read_place(text: Str, line_length: Position) -> Position? {
  meters = (try Kilometers.read(text.trim())).units
  if 0 <= meters <= line_length { meters } else { none }
}

// Reads a whole number of km/h.
pub fn read_limit(text: Str) -> Speed? {
  kmh = (try Whole.read(text.trim())).units
  if lowest_kmh <= kmh <= highest_kmh { kmh * one_kmh } else { none }
}

// The rules are only ever given a line, so they treat a restriction as they do any other limit. Its
// zones are laid out afresh, with no overlaps, since the chart draws the posted limit along them.
pub fn restricted(line: Line, chosen: Zone?) -> Line {
  claim identical(result, Line { ..line, zones: result.zones })

  // With none, the rules are given just what they were before there was one.
  claim if chosen is none { identical(result, line) }
  claim if chosen is some(restriction) {
    are_laid_out(result.zones, line.length) and every zone in result.zones {
      every at in zone.from..zone.to { zone.limit == posted_with(line, restriction, at) }
    }
  }

  restriction = chosen else return line
  overlapping = line.zones + [restriction]
  Line { ..line, zones: zones_of(List.filled_by(line.length, at => limit_for(overlapping, at, 0))) }
}

// The line's own limit, unless the restriction covers this meter and is lower.
spec fn posted_with(line: Line, restriction: Zone, at: Position) -> Int {
  own = limit_for(line.zones, at, 0)
  if restriction.from <= at < restriction.to { min(own, restriction.limit) } else { own }
}

// The zones are in order, don't overlap, and cover the line. So no board is found twice.
spec fn are_laid_out(zones: [Zone], length: Int) -> Bool {
  (every zone in zones { zone.to <= length })
    and (every i in 1..zones.size { zones[i - 1].to == zones[i].from })
    and every at in 0..length {
      any zone in zones { zone.from <= at < zone.to }
    }
}

// A zone for each run of meters that have the same limit.
fn zones_of(limits: [Speed]) -> List<Zone> {
  require limits.size <= 100_000
  claim are_laid_out(result, limits.size)
  claim every zone in result {
    every at in zone.from..zone.to { zone.limit == limits[at] }
  }

  var zones = List<Zone>(), from = 0
  for to in 1..=limits.size {
    if to < limits.size and limits[to] == limits[from] { continue }
    zones.push(Zone { from, to, limit: limits[from] })
    from = to
  }

  zones
}

// A train that's above the restriction's speed with any part of it between the two places is always
// in a spell.
pub proof fn is_enforced(
  line: Line,
  restriction: Zone,
  route: Route,
  trace: Trace,
  review: Review,
) {
  require restriction.to <= line.length and identical(route.line, restricted(line, restriction))
  require identical(review, Review(route, trace))
  claim every at, point in trace.points {
    if restriction.from <= at < restriction.to + route.train.length
        and point.speed > restriction.limit {
      any spell in review.spells { spell.stretch.has(at) }
    }
  } by {
    if restriction.from <= at < restriction.to + route.train.length {
      // This meter is both in the restriction and under the train.
      inside = min(at, restriction.to - 1)
      prove posted_with(line, restriction, inside) <= restriction.limit
    }
  }
}

// A restriction never lets a train go faster, and only holds it back while part of it is inside.
pub proof fn only_lowers(line: Line, restriction: Zone, front: Position, length: Position) {
  require front < line.length

  spec own = limit_for(line.zones, front, length)
  claim limit_for(restricted(line, restriction).zones, front, length)
    == if restriction.from <= front < restriction.to + length {
      min(own, restriction.limit)
    } else {
      own
    }

  zones = restricted(line, restriction).zones
  rear = max(front - length, 0)
  prove every at in rear..=front {
    limit_for(zones, front, length) <= posted_with(line, restriction, at)
  }

  prove every zone in line.zones + [restriction] {
    if zone.from <= front < zone.to + length { limit_for(zones, front, length) <= zone.limit }
  } by {
    if zone.from <= front < zone.to + length {
      prove posted_with(line, restriction, max(zone.from, rear)) <= zone.limit
    }
  }

  prove every zone in zones {
    if zone.from <= front < zone.to + length {
      zone.limit == posted_with(line, restriction, max(zone.from, rear))
    }
  }
}

// Two restrictions that hold the train to the same limit at every meter give the same applications
// and rises.
pub proof fn only_limits_count(
  line: Line,
  a: Zone?,
  b: Zone?,
  one: Route,
  other: Route,
  trace: Trace,
  first: Review,
  second: Review,
) {
  require identical(one, Route(restricted(line, a), one.train))
  require identical(other, Route(restricted(line, b), one.train))
  require one.limits == other.limits
  require identical(first, Review(one, trace)) and identical(second, Review(other, trace))
  claim first.rises == second.rises
  claim first.applications == second.applications
}
