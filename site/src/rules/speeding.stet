// The spells in which a run was above its ceiling.
import ./stretches { Stretch, stretches_of }
import ./trace { Point, Trace }
import ./units { Speed, one_kmh }

pub const serious_excess = 5 * one_kmh

// `peak` is where the train was furthest above the ceiling, and `fastest` where its speed was
// highest. They differ under a braking curve, where a train can slow and yet fall further behind.
pub data Spell { stretch: Stretch, peak: Size, fastest: Size }

// Whether the train was still too fast when the log ended.
pub fn Spell.is_cut_off(self, trace: Trace) -> Bool { @stretch.end > trace.last() }

// The first meter that's no longer too fast, or the log's last if there's none.
pub fn Spell.end(self, trace: Trace) -> Int { min(@stretch.end, trace.last()) }

pub fn spells_of(points: [Point], ceiling: [Speed]) -> List<Spell> {
  require points.size <= ceiling.size
  claim are_spells_of(result, points, ceiling)

  is_over = List.filled_by(points.size, at => points[at].speed > ceiling[at])
  stretches_of(is_over).map(stretch => spell_along(stretch, points, ceiling))
}

pub spec fn are_spells_of(spells: [Spell], points: [Point], ceiling: [Speed]) -> Bool {
  covers_speeding(spells, points, ceiling)
    and are_apart(spells)
    and every spell in spells { has_true_peaks(spell, points, ceiling) }
}

// Each meter of speeding is in a spell, and nothing else is.
spec fn covers_speeding(spells: [Spell], points: [Point], ceiling: [Speed]) -> Bool {
  points.size <= ceiling.size and every at, point in points {
    (point.speed > ceiling[at]) == any spell in spells { spell.stretch.has(at) }
  }
}

// The spells are in order, and have a gap between them. So none is split or listed twice.
spec fn are_apart(spells: [Spell]) -> Bool {
  every later in 0..spells.size {
    every earlier in 0..later { spells[earlier].stretch.end < spells[later].stretch.start }
  }
}

spec fn has_true_peaks(spell: Spell, points: [Point], ceiling: [Speed]) -> Bool {
  spell.stretch.end <= points.size <= ceiling.size
    and spell.stretch.has(spell.peak)
    and spell.stretch.has(spell.fastest)
    and every at in spell.stretch.start..spell.stretch.end {
      points[at].speed - ceiling[at] <= points[spell.peak].speed - ceiling[spell.peak]
        and points[at].speed <= points[spell.fastest].speed
    }
}

fn spell_along(stretch: Stretch, points: [Point], ceiling: [Speed]) -> Spell {
  require stretch.end <= points.size <= ceiling.size
  claim result.stretch == stretch and has_true_peaks(result, points, ceiling)

  var peak = stretch.start, fastest = stretch.start
  for at in stretch.start..stretch.end {
    if points[at].speed - ceiling[at] > points[peak].speed - ceiling[peak] { peak = at }
    if points[at].speed > points[fastest].speed { fastest = at }
  }

  Spell { stretch, peak, fastest }
}

// The meter of the stretch at which speeding turned serious. It didn't if it was so from the start.
pub fn serious_onset(stretch: Stretch, points: [Point], ceiling: [Speed]) -> Size? {
  require stretch.end <= points.size <= ceiling.size
  claim is_onset(result, stretch, points, ceiling)

  for at in stretch.start..stretch.end {
    if points[at].speed - ceiling[at] >= serious_excess {
      return if at > stretch.start { at } else { none }
    }
  }

  none
}

pub spec fn is_onset(onset: Size?, stretch: Stretch, points: [Point], ceiling: [Speed]) -> Bool {
  if not (stretch.end <= points.size <= ceiling.size) { return false }
  at = onset
    else return points[stretch.start].speed >= ceiling[stretch.start] + 500
      or every it in stretch.start..stretch.end { points[it].speed < ceiling[it] + 500 }

  stretch.start < at < stretch.end
    and points[at].speed >= ceiling[at] + 500
    and every before in stretch.start..at { points[before].speed < ceiling[before] + 500 }
}

// The extra milliseconds that the spells between two positions would have taken at the permitted
// speed, leaving out meters where that's 0. It's rounded up, so that none of it is let off.
pub fn time_won(points: [Point], ceiling: [Speed], from: Size, to: Size) -> Size {
  require to <= points.size <= ceiling.size
  claim result == range_list(from, to).sum(at => won_in(points, ceiling, at)).ceil_div(1000)

  var microseconds = 0
  for at in from..to {
    invariant microseconds == range_list(from, at).sum(it => won_in(points, ceiling, it))

    (speed, permitted) = (points[at].speed, ceiling[at])
    if speed > permitted > 0 {
      microseconds += (360_000_000 * (speed - permitted)).ceil_div(speed * permitted)
    }
  }

  microseconds.ceil_div(1000)
}

// A meter takes 360 s at a Speed of 1. This is the difference in microseconds, rounded up.
spec fn won_in(points: [Point], ceiling: [Speed], at: Int) -> Int {
  if not (0 <= at < points.size <= ceiling.size) { return 0 }
  (speed, permitted) = (points[at].speed, ceiling[at])
  if permitted == 0 or speed <= permitted { return 0 }
  (360_000_000 * speed - 360_000_000 * permitted).ceil_div(speed * permitted)
}
