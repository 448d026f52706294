// Where a log shows the train standing, and from when until when.
import ./samples { Sample, Time }
import ./units { Position }

// A train creeps before its speed shows, and so may be logged this many meters on from its stand.
const creep = 1

// A stand's first sample gives its place and its arrival. If the train crept into the next meter,
// `crept` is when it was last logged before that. `left` is when the stand's last sample was, and
// is none if the log ends there.
pub data Stand { at: Position, arrival: Time, crept: Time?, left: Time? }

// Where the stand's last sample shows the train.
pub fn Stand.last_meter(self) -> Int {
  if @crept is none { @at } else { @at + creep }
}

pub fn stands_in(samples: [Sample]) -> List<Stand> {
  spec firsts = first_of_stands(samples)
  claim every stand in result {
    any i, it in samples { firsts[i] and it.speed == 0 and begins_at(stand, it) }
  }

  claim every i, it in samples {
    if firsts[i] {
      any stand in result { begins_at(stand, it) }
    }
  }

  claim result.size == first_samples(samples).size and every k, first in first_samples(samples) {
    if samples.is_sorted_by(it => it.at) { is_stand(result[k], samples, first) }
  }

  first_samples(samples).map(first => stand_from(samples, first))
}

spec fn begins_at(stand: Stand, sample: Sample) -> Bool {
  stand.at == sample.at and stand.arrival == sample.time
}

// The index of each stand's first sample.
pub fn first_samples(samples: [Sample]) -> List<Size> {
  spec firsts = first_of_stands(samples)
  claim every i in result { i < samples.size and firsts[i] }
  claim every i in 0..samples.size {
    if firsts[i] { result.has(i) }
  }

  claim every later in 0..result.size {
    every earlier in 0..later { result[earlier] < result[later] }
  }

  var found = List<Size>()
  for i, is_first in first_of_stands(samples) {
    if is_first { found.push(i) }
  }

  found
}

fn stand_from(samples: [Sample], first: Size) -> Stand {
  require first < samples.size and samples[first].speed == 0
  claim begins_at(result, samples[first])
  claim if samples.is_sorted_by(it => it.at) { is_stand(result, samples, first) }

  (at, last) = (samples[first].at, last_sample(samples, first))
  var in_place = last
  while samples[in_place].at > at { in_place -= 1 }

  Stand {
    at,
    arrival: samples[first].time,
    crept: if in_place < last { samples[in_place].time } else { none },
    left: if last + 1 < samples.size { samples[last].time } else { none },
  }
}

// The index of the last sample of the stand that begins at `first`.
pub fn last_sample(samples: [Sample], first: Size) -> Size {
  claim first <= result
  claim if first < samples.size and samples[first].speed == 0 {
    is_one_stand(samples, first, result) and not is_one_stand(samples, first, result + 1)
  }

  var last = first
  while last + 1 < samples.size and stands_on(samples[last + 1], samples[first].at) { last += 1 }

  last
}

// Whether a train that's standing at this place still is at the next sample.
fn stands_on(next: Sample, place: Position) -> Bool { next.speed == 0 and next.at <= place + creep }

// The stand has the places and times of the samples from `first` to its last.
pub spec fn is_stand(stand: Stand, samples: [Sample], first: Size) -> Bool {
  last = last_sample(samples, first)
  is_one_stand(samples, first, last)
    and begins_at(stand, samples[first])
    and stand.last_meter() == samples[last].at
    and stand.left == (if last + 1 < samples.size { some(samples[last].time) } else { none })
    and if stand.crept is some(time) {
      any i in first..last {
        samples[i].time == time and samples[i].at == stand.at < samples[i + 1].at
      }
    }
}

// Whether each sample is the first of a stand.
pub fn first_of_stands(samples: [Sample]) -> List<Bool> {
  claim result.size == samples.size and every i in 0..samples.size { is_marked(samples, result, i) }

  var firsts = List.filled(samples.size, false), stand: Size? = none
  for i, sample in samples {
    invariant if stand is some(first) { first < i }
    invariant every k in 0..i {
      (stand == k) == (firsts[k] and is_one_stand(samples, k, i - 1))
    }

    if stand is some(first) and stands_on(sample, samples[first].at) { continue }
    firsts[i] = sample.speed == 0
    stand = if firsts[i] { i } else { none }
  }

  firsts
}

// A sample that reads 0 begins a stand, unless it's part of one that began earlier.
spec fn is_marked(samples: [Sample], firsts: [Bool], i: Int) -> Bool {
  if not (0 <= i < samples.size <= firsts.size) { return false }
  is_continued = any first in 0..i { firsts[first] and is_one_stand(samples, first, i) }
  firsts[i] == (samples[i].speed == 0 and not is_continued)
}

// These neighboring samples all read 0, and are within 1 m of the first of them.
pub spec fn is_one_stand(samples: [Sample], first: Int, last: Int) -> Bool {
  0 <= first <= last < samples.size and every i in first..=last {
    samples[i].speed == 0 and samples[i].at <= samples[first].at + 1
  }
}

// Each sample that reads 0 is in a stand, and no two stands share one.
pub proof fn stands_cover(samples: [Sample]) {
  spec firsts = first_samples(samples)
  claim every i, it in samples {
    if it.speed == 0 {
      any first in firsts { first <= i <= last_sample(samples, first) }
    }
  }

  claim every later in 0..firsts.size {
    every earlier in 0..later { last_sample(samples, firsts[earlier]) < firsts[later] }
  }
}
