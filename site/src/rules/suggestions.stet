// The coasts that the page suggests, which share out each leg's time in hand.
import ./coasting { Approach, Coast, coast, longest_coast }
import ./legs { Leg }
import ./route { Route }
import ./trace { Trace }

// An approach belongs to the leg on which the power came off.
pub fn is_on(approach: Approach, leg: Leg) -> Bool {
  claim result == (leg.from < approach.shut_off <= (leg.call.stand?.at else leg.call.station.mark))

  leg.from < approach.shut_off <= leg.call.place()
}

// A coast for each approach. None costs more than `to_spare` milliseconds.
pub fn suggestions_for(
  route: Route,
  trace: Trace,
  approaches: [Approach],
  legs: [Leg],
  to_spare: Size,
) -> List<Coast> {
  claim result.size == approaches.size
  claim every it in result { it.cost(trace) <= to_spare }

  // A leg's suggested coasts never cost more, together, than its time in hand.
  claim every leg in legs { cost_on(leg, approaches, result, trace) <= leg.in_hand() }

  // With none in hand, not even a coast that seems to be free is suggested.
  claim every i, approach in approaches {
    if (any leg in legs { is_on(approach, leg) and leg.in_hand() == 0 }) {
      result[i].from == approach.shut_off
    } else {
      allowance = allowance_for(approach, approaches, legs, to_spare)
      result[i].from == approach.shut_off - longest_coast(route, trace, approach, allowance)
    }
  }

  approaches.map(approach => {
    sooner = if has_none_in_hand(approach, legs) {
      0
    } else {
      longest_coast(route, trace, approach, allowance_for(approach, approaches, legs, to_spare))
    }

    coast(route, trace, approach, sooner) else panic("it was found to be possible")
  })
}

pub fn has_none_in_hand(approach: Approach, legs: [Leg]) -> Bool {
  legs.any(leg => is_on(approach, leg) and leg.in_hand() == 0)
}

// The smaller of the time to spare and an equal share of the leg's time in hand, if it's on a leg.
fn allowance_for(approach: Approach, approaches: [Approach], legs: [Leg], to_spare: Size) -> Int {
  claim 0 <= result <= to_spare
  claim every leg in legs {
    if is_on(approach, leg) { result <= share_of(leg, approaches) }
  }

  claim result == to_spare
    or any leg in legs { is_on(approach, leg) and result == share_of(leg, approaches) }

  var allowance: Int = to_spare
  for leg in legs {
    if is_on(approach, leg) { allowance = min(allowance, share_of(leg, approaches)) }
  }

  allowance
}

fn share_of(leg: Leg, approaches: [Approach]) -> Int {
  spec sharers = approaches.count(it => is_on(it, leg))
  claim result * sharers <= leg.in_hand() < (result + 1) * sharers

  leg.in_hand() / approaches.count(it => is_on(it, leg))
}

// The milliseconds that the leg's coasts cost together. There's a coast for each approach.
pub fn cost_on(leg: Leg, approaches: [Approach], coasts: [Coast], trace: Trace) -> Int {
  require coasts.size == approaches.size
  spec share = leg.in_hand() / max(approaches.count(it => is_on(it, leg)), 1)
  spec is_shared = every i, approach in approaches {
    if is_on(approach, leg) { coasts[i].cost(trace) <= share }
  }

  claim result == range_list(0, coasts.size).sum(i => cost_at(i, leg, approaches, coasts, trace))

  // Coasts that each keep to an equal share keep within the whole.
  claim if is_shared { result <= leg.in_hand() }

  var total = 0
  for i, approach in approaches {
    invariant total == range_list(0, i).sum(k => cost_at(k, leg, approaches, coasts, trace))
    invariant if is_shared { total <= share * approaches[..i].count(it => is_on(it, leg)) }

    if is_on(approach, leg) { total += coasts[i].cost(trace) }
  }

  total
}

spec fn cost_at(i: Int, leg: Leg, approaches: [Approach], coasts: [Coast], trace: Trace) -> Int {
  if 0 <= i < min(approaches.size, coasts.size) and is_on(approaches[i], leg) {
    coasts[i].cost(trace)
  } else {
    0
  }
}
