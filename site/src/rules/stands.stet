// Where and when a log shows the train coming to rest.
import ./samples { Sample }

// A train creeps before its speed shows, and so may be logged this many meters on from its stand.
const creep = 1

// The first sample of each stand, which gives its place and its arrival.
pub fn stands_in(samples: [Sample]) -> List<Sample> {
  spec firsts = first_of_stands(samples)
  claim every stand in result {
    stand.speed == 0 and any i, it in samples { firsts[i] and it == stand }
  }

  claim every i, it in samples {
    if firsts[i] { result.has(it) }
  }

  var stands = List<Sample>()
  for i, is_first in first_of_stands(samples) {
    if is_first { stands.push(samples[i]) }
  }

  stands
}

// Whether each sample is the first of a stand.
pub fn first_of_stands(samples: [Sample]) -> List<Bool> {
  claim result.size == samples.size and every i in 0..samples.size { is_marked(samples, result, i) }

  var firsts = List.filled(samples.size, false), stand: Size? = none
  for i, sample in samples {
    invariant if stand is some(first) { first < i }
    invariant every k in 0..i {
      (stand == k) == (firsts[k] and is_one_stand(samples, k, i - 1))
    }

    stands_on =
      sample.speed == 0 and stand is some(first) and sample.at <= samples[first].at + creep
    firsts[i] = sample.speed == 0 and not stands_on
    if not stands_on {
      stand = if firsts[i] { i } else { none }
    }
  }

  firsts
}

// A sample that reads 0 begins a stand, unless it's part of one that began earlier.
spec fn is_marked(samples: [Sample], firsts: [Bool], i: Int) -> Bool {
  if not (0 <= i < samples.size <= firsts.size) { return false }
  stands_on = any first in 0..i { firsts[first] and is_one_stand(samples, first, i) }
  firsts[i] == (samples[i].speed == 0 and not stands_on)
}

// These neighboring samples all read 0, and are within 1 m of the first of them.
pub spec fn is_one_stand(samples: [Sample], first: Int, last: Int) -> Bool {
  0 <= first <= last < samples.size and every i in first..=last {
    samples[i].speed == 0 and samples[i].at <= samples[first].at + 1
  }
}
