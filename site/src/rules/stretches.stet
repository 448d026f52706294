// Finds the unbroken stretches of line along which something is true.

// From `start` up to, but not including, `end`.
pub data Stretch { start: Size, end: Size } where start < end

pub fn Stretch.has(self, at: Int) -> Bool { @start <= at < @end }

pub fn stretches_of(flags: [Bool]) -> List<Stretch> {
  claim every stretch in result { is_whole(flags, stretch) }
  claim every later in 0..result.size {
    every earlier in 0..later { result[earlier].end < result[later].start }
  }

  claim every at, flag in flags {
    if flag {
      any stretch in result { stretch.has(at) }
    }
  }

  var found = List<Stretch>(), start: Size = 0
  for at, flag in flags {
    if flag { continue }
    if start < at { found.push(Stretch { start, end: at }) }
    start = at + 1
  }

  if start < flags.size { found.push(Stretch { start, end: flags.size }) }
  found
}

// The flags are set all along the stretch, and on neither side of it.
spec fn is_whole(flags: [Bool], stretch: Stretch) -> Bool {
  stretch.end <= flags.size
    and (every at in stretch.start..stretch.end { flags[at] })
    and (stretch.start == 0 or not flags[stretch.start - 1])
    and (stretch.end == flags.size or not flags[stretch.end])
}

expect stretches_of([true, true, false, false, true])
  == [Stretch { start: 0, end: 2 }, Stretch { start: 4, end: 5 }]
