// A line as one train finds it: the limit, the gradient and the braking at every meter.
import ./limits { are_limit_falls_in, limit_falls_in, limit_for }
import ./line { Line, Train }
import ./units { Position, Speed, energy_per_acceleration }

// Gravity, in mm/s² for each millimeter that the line climbs in a meter, times 100.
const gravity = 981

// The energy that a full brake takes off in one meter.
pub type Braking = Int where 0 < it <= 500_000

pub type Route {
  pub readonly line: Line,
  pub readonly train: Train,
  // Each of these has an item for every position of the train's front.
  pub readonly heights: List<Int>,
  pub readonly limits: List<Speed>,
  pub readonly braking: List<Braking>,
  // The positions at which `limits` falls, which are few.
  pub readonly limit_falls: List<Size>,
}
  claim is_profile_of(@heights, @line)
  claim @limits.size == @line.length + 1 and @braking.size == @line.length + 1
  claim every at in 0..=@line.length { @limits[at] == limit_for(@line.zones, at, @train.length) }
  claim are_limit_falls_in(@limit_falls, @limits)
  claim every at in 0..=@line.length {
    @braking[at] == full_brake(@train, @heights[at] - @heights[max(at - @train.length, 0)])
  }

pub fn Route.new(line: Line, train: Train) -> Route {
  claim identical(result.line, line) and result.train == train

  heights = heights_of(line)
  limits = List.filled_by(line.length + 1, at => limit_for(line.zones, at, train.length))
  braking = List.filled_by(
    line.length + 1,
    at => Braking(braking_with(train, height_gain_under(heights, at, train))),
  )
  Route { line, train, heights, limit_falls: limit_falls_in(limits), limits, braking }
}

// The limit on the last board that the front has passed.
pub fn Route.posted_limit(self, front: Position) -> Speed { limit_for(@line.zones, front, 0) }

// How many millimeters higher the front is than the rear.
pub fn Route.height_gain(self, front: Position) -> Int {
  height_gain_under(@heights, front, @train)
}

// The energy that the gradient takes from the train in the next meter. A fall gives it energy.
pub fn Route.climb(self, front: Position) -> Int { climb_with(@train, @height_gain(front)) }

// The energy that rolling and the air take in one meter. It comes to 0.012 m/s² at a crawl, and
// 0.055 at 100 km/h. The braking curves leave it out, which errs on the safe side.
pub fn drag(energy: Int) -> Int { 3000 + energy / 9000 }

fn height_gain_under(heights: [Int], front: Position, train: Train) -> Int {
  heights[front] - heights[max(front - train.length, 0)]
}

// The train's weight is spread along it, so what counts is the average grade under it.
fn climb_with(train: Train, height_gain: Int) -> Int {
  (height_gain * gravity * energy_per_acceleration).floor_div(100_000 * train.length)
}

pub fn level_braking(train: Train) -> Braking { train.brake * energy_per_acceleration / 1000 }

fn braking_with(train: Train, height_gain: Int) -> Int {
  claim result == full_brake(train, height_gain)

  // A fall always weakens the brake, and a climb always helps it.
  claim if height_gain < 0 { result < level_braking(train) }
  claim if height_gain == 0 { result == level_braking(train) }
  claim if height_gain > 0 { result > level_braking(train) }

  level_braking(train) + climb_with(train, height_gain)
}

// The brake's own rate, plus 9.81 m/s² times the grade, each rounded to the safe side.
spec fn full_brake(train: Train, height_gain: Int) -> Int {
  (train.brake * 2592).floor_div(10) + (height_gain * 254_275_200).floor_div(100_000 * train.length)
}

spec fn is_profile_of(heights: [Int], line: Line) -> Bool {
  heights.size == line.length + 1
    and every at in 0..line.length { heights[at + 1] == heights[at] + line.grade_at(at) }
}

// In millimeters above the start of the line.
fn heights_of(line: Line) -> List<Int> {
  claim is_profile_of(result, line)

  var heights: List<Int> = [0]
  for at in 0..line.length { heights.push(heights[at] + line.grade_at(at)) }

  heights
}
