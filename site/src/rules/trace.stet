// A simulator logs a run by the clock. A Trace is the same run by the meter, so that it can be laid
// over the ceiling.
import ./samples { Notch, Sample, Time }
import ./stands { Stand, stands_in }
import ./units { Position, Speed, top_speed }

// The speed is 0 if the train stood still anywhere in this meter, and the notch is the one that it
// left in. `is_coasting` says that the log shows the handle at 0 all the way to the next point. A
// notch of 0 doesn't, since the handle may have been moved before the next sample.
pub data Point {
  speed: Speed = 0,
  notch: Notch = 0,
  is_coasting: Bool = false,
  reached: Time = 0,
  left: Time = 0,
}

pub fn Point.is_braking(self) -> Bool { @notch < 0 and @speed > 0 }

// There's a point for each position up to the end of the run. Those before `first` are blank.
pub type Trace {
  pub readonly first: Position,
  pub readonly points: List<Point>,
  pub readonly stands: List<Stand>,
}
  claim @first < @points.size
  claim every at in 0..@first { @points[at] == Point {} }
  claim every it in @stands { @first <= it.at < @points.size and @points[it.at].speed == 0 }

pub fn Trace.new(samples: [Sample]) -> Trace {
  require not samples.is_empty()
  require samples.is_sorted_by(it => it.time) and samples.is_sorted_by(it => it.at)
  claim result.first == samples[0].at and result.last() == samples[samples.size - 1].at
  claim every i in 0..samples.size { is_laid_out(samples, i, result.points) }
  claim every i in 1..samples.size { marks_coasting(samples[i - 1], samples[i], result.points) }
  claim every i in 1..samples.size { marks_braking(samples[i - 1], samples[i], result.points) }
  claim every sample in samples { is_not_hidden(sample, result.points) }
  claim result.stands == stands_in(samples)

  // The train is only ever said to have stood where the log shows it standing.
  claim every at in result.first..result.points.size {
    result.points[at].speed > 0 or any it in samples { it.at == at and it.speed == 0 }
  }

  var points = List.filled(samples[0].at, Point {})
  points.push(point_of(samples[0]))
  for i in 1..samples.size {
    // Each claim holds of the samples so far.
    invariant points.size == samples[i - 1].at + 1 and samples[0].at < points.size
    invariant every j in 0..i { is_laid_out(samples[..i], j, points) }
    invariant every j in 0..i { is_not_hidden(samples[j], points) }
    invariant every j in 1..i { marks_coasting(samples[j - 1], samples[j], points) }
    invariant every j in 1..i { marks_braking(samples[j - 1], samples[j], points) }

    (from, to) = (samples[i - 1], samples[i])
    if to.at == from.at {
      speed_before = if to.at > 0 { points[to.at - 1].speed } else { 0 }
      points[to.at].linger(to, speed_before)
      if to.notch != 0 and to.at > 0 { points[to.at - 1].is_coasting = false }
    } else {
      points[from.at].notch = notch_between(from, to)
      points[from.at].is_coasting = coasts_between(from, to)
      spec before = points
      for at in from.at + 1..to.at {
        invariant points.size == at and points[..before.size] == before
        invariant every k in from.at..at {
          if points[k].is_coasting { from.notch == 0 and to.notch == 0 }
        }

        invariant every k in from.at + 1..at {
          points[k].is_braking() == (from.notch < 0 and from.speed > 0)
        }

        points.push(point_between(from, to, at))
      }

      points.push(point_of(to))
    }
  }

  Trace { first: samples[0].at, points, stands: stands_in(samples) }
}

// The last sample in a meter stands for it, unless the train stood still or peaked there.
spec fn is_laid_out(samples: [Sample], i: Int, points: [Point]) -> Bool {
  if not (0 <= i < samples.size and samples[i].at < points.size) { return false }
  (sample, point) = (samples[i], points[samples[i].at])
  if sample.speed == 0 and point.speed != 0 { return false }
  if i + 1 < samples.size and samples[i + 1].at == sample.at { return true }
  has_stood = any j in 0..=i { samples[j].at == sample.at and samples[j].speed == 0 }
  point.left == sample.time
    and (has_stood or point.reached == sample.time)
    and (has_stood or point.speed == sample.speed or has_peaked(samples, i, points))
    and (point.notch == sample.notch or (sample.speed == 0 and sample.notch <= 0))
}

// The meter has an earlier sample's speed, which is above both its last and the meter before.
spec fn has_peaked(samples: [Sample], last: Int, points: [Point]) -> Bool {
  if not (0 <= last < samples.size and samples[last].at < points.size) { return false }
  at = samples[last].at
  points[at].speed > samples[last].speed
    and (at == 0 or points[at].speed > points[at - 1].speed)
    and any j in 0..last { samples[j].at == at and samples[j].speed == points[at].speed }
}

// No logged speed is lost, so no peak is. Its own meter is at least as fast, or the one before is,
// unless the train stood there.
spec fn is_not_hidden(sample: Sample, points: [Point]) -> Bool {
  sample.at < points.size
    and (points[sample.at].speed == 0
      or sample.speed <= points[sample.at].speed
      or (sample.at > 0 and sample.speed <= points[sample.at - 1].speed))
}

// No meter between two samples counts as coasted if either of them shows power or the brake.
spec fn marks_coasting(from: Sample, to: Sample, points: [Point]) -> Bool {
  to.at < points.size and every at in from.at..to.at {
    if points[at].is_coasting { from.notch == 0 and to.notch == 0 }
  }
}

// The brake is on from a sample that shows it on a moving train until the next, and nowhere else.
spec fn marks_braking(from: Sample, to: Sample, points: [Point]) -> Bool {
  to.at < points.size and every at in from.at + 1..to.at {
    points[at].is_braking() == (from.notch < 0 and from.speed > 0)
  }
}

pub fn Trace.last(self) -> Position { @points.size - 1 }

// The point at this position, or at the nearer end of the run.
pub fn Trace.point(self, at: Int) -> Point {
  claim result == @points[min(max(at, @first), @points.size - 1)]

  @points[at.clamp(@first, @last())]
}

// The milliseconds between leaving one position and reaching a later one.
pub fn Trace.time_between(self, from: Int, to: Int) -> Int {
  max(@point(to).reached - @point(from).left, 0)
}

pub fn Trace.duration(self) -> Int { @point(@last()).reached - @point(@first).reached }

// Where the train was at this time.
pub fn Trace.position_at(self, time: Int) -> Position {
  @first + max(@points[@first..].partition_point(point => point.reached <= time) - 1, 0)
}

fn point_of(sample: Sample) -> Point {
  Point { speed: sample.speed, notch: sample.notch, reached: sample.time, left: sample.time }
}

// Takes in a later sample from the same meter. A train that's slowing is judged by its last sample,
// since a braking curve falls within the meter too. But a peak above the meter before is kept.
fn Point.linger(edit self, sample: Sample, speed_before: Speed) {
  if @speed > 0 {
    is_peak = @speed > max(speed_before, sample.speed)
    if sample.speed == 0 or not is_peak { @speed = sample.speed }
    @reached = sample.time
  }

  @notch = sample.notch
  @left = sample.time
}

// A train that stood with no power can only have left after the handle was moved, and not to the
// brake.
fn notch_between(from: Sample, to: Sample) -> Notch {
  if from.speed == 0 and from.notch <= 0 { max(to.notch, 0) } else { from.notch }
}

fn coasts_between(from: Sample, to: Sample) -> Bool { from.notch == 0 and to.notch == 0 }

// Between two samples, the train is taken to gain or lose speed at a steady rate. It came through
// this meter, so it wasn't standing, however slow the samples are.
fn point_between(from: Sample, to: Sample, at: Position) -> Point {
  share = F64(at - from.at) / F64(to.at - from.at)
  (speed, time_share) = if from.speed == 0 and to.speed == 0 {
    mean_speed = F64(to.at - from.at) * 360_000.0 / F64(max(to.time - from.time, 1))
    from_stand_to_stand(2.0 * mean_speed, share)
  } else {
    steadily(F64(from.speed), F64(to.speed), share)
  }

  time = from.time + (F64(to.time - from.time) * time_share).round().to_int_clamped()
  Point {
    speed: speed.round().to_int_clamped(1, top_speed),
    notch: notch_between(from, to),
    is_coasting: coasts_between(from, to),
    reached: time,
    left: time,
  }
}

// The speed at this share of the way from one speed to another, and the share of the time gone.
fn steadily(first: F64, last: F64, share: F64) -> (F64, F64) {
  speed = (first * first + (last * last - first * first) * share).sqrt()
  (speed, share * (first + last) / (first + speed))
}

// The same for a train that gains speed up to `peak` for half the way, and then loses it again.
fn from_stand_to_stand(peak: F64, share: F64) -> (F64, F64) {
  (speed, time_share) = steadily(0.0, peak, 2.0 * min(share, 1.0 - share))
  (speed, if share <= 0.5 { time_share / 2.0 } else { 1.0 - time_share / 2.0 })
}
