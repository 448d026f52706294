// Whether a log's samples are too far apart for what's found between them to be trusted.
import ./samples { Sample }
import ./stands { first_of_stands, is_one_stand }

const longest_trusted_gap = 3000

// The most milliseconds between two neighboring samples between which the train moved, if that's
// too many to trust.
pub fn untrusted_gap(samples: [Sample]) -> Int? {
  claim every i in 1..samples.size {
    if has_moved(samples, i) { samples[i].time - samples[i - 1].time <= (result else 3000) }
  }

  claim if result is some(gap) {
    gap > 3000 and any i in 1..samples.size {
      has_moved(samples, i) and samples[i].time - samples[i - 1].time == gap
    }
  }

  // No long gap goes unmentioned if either of its samples shows any speed, or they're 2 m apart.
  claim every i in 1..samples.size {
    (from, to) = (samples[i - 1], samples[i])
    if to.time - from.time > 3000 and (from.speed > 0 or to.speed > 0 or to.at > from.at + 1) {
      result is not none or not samples.is_sorted_by(it => it.at)
    }
  }

  firsts = first_of_stands(samples)
  var longest = 0
  for i in 1..samples.size {
    // A sample that reads 0, and doesn't begin a stand, is in the same one as the sample before.
    // That's the only way for the train not to have moved between them.
    is_same_stand = samples[i].speed == 0 and not firsts[i]
    if not is_same_stand {
      longest = max(longest, samples[i].time - samples[i - 1].time)
    }
  }

  if longest > longest_trusted_gap { longest } else { none }
}

// The train moved unless this sample is part of the same stand as the one before.
spec fn has_moved(samples: [Sample], i: Int) -> Bool {
  not any first, is_first in first_of_stands(samples) {
    is_first and first < i and is_one_stand(samples, first, i)
  }
}
