// The outlines that a chart draws, as SVG paths.
import ../rules/line { Zone }
import ./frame { Frame }

// A line through the speeds from one position to another, both included.
pub fn curve(frame: Frame, from: Int, to: Int, speed_at: fn(Int) -> Int) -> Text {
  join(corners(frame, from, to, speed_at))
}

// The shape between two curves.
pub fn band(
  frame: Frame,
  from: Int,
  to: Int,
  upper: fn(Int) -> Int,
  lower: fn(Int) -> Int,
) -> Text {
  join(corners(frame, from, to, upper) + corners(frame, from, to, lower).reversed())
}

// The limits as they're posted, in steps.
pub fn posted_limits(frame: Frame, zones: [Zone]) -> Text {
  join(zones.flat_map(zone => [zone.from, zone.to].map(at => corner(frame, at, zone.limit))))
}

// There can be many meters to a pixel. Keeping the lowest and the highest of them means that no
// stop and no peak drops out of the picture.
fn corners(frame: Frame, from: Int, to: Int, speed_at: fn(Int) -> Int) -> List<Text> {
  (first, last) = (max(from, frame.first()), min(to, frame.last()))
  if first > last { return [] }
  stride = (2.0 / frame.pixels_per_meter()).ceil().to_int_clamped(1, 1000)

  var found: List<Text> = [corner(frame, first, speed_at(first))], drawn = first

  // The groups are tied to the line and not to the view, so that panning doesn't make it shimmer.
  for group in first.round_down(stride)..=last by stride {
    (low, high) = extremes(max(group, first), min(group + stride - 1, last), speed_at)
    for at in [min(low, high), max(low, high)] {
      if at > drawn { found.push(corner(frame, at, speed_at(at))) }
      drawn = at
    }
  }

  if last > drawn { found.push(corner(frame, last, speed_at(last))) }
  found
}

// The positions of the lowest and the highest speed.
fn extremes(from: Int, to: Int, speed_at: fn(Int) -> Int) -> (Int, Int) {
  var low = from, high = from, lowest = speed_at(from), highest = lowest
  for at in from + 1..=to {
    speed = speed_at(at)
    if speed <= lowest { (low, lowest) = (at, speed) }
    if speed > highest { (high, highest) = (at, speed) }
  }

  (low, high)
}

fn corner(frame: Frame, at: Int, speed: Int) -> Text { "{frame.x(at)},{frame.y(speed)}" }

fn join(corners: [Text]) -> Text {
  if corners.is_empty() { "" } else { "M{corners.join(" L")}" }
}
