// The coasts that the page suggests, which share out each leg's time in hand.
import ./coasting { Approach, Coast, coast, longest_coast }
import ./legs { Leg }
import ./route { Route }
import ./trace { Trace }

// An approach belongs to the leg on which the power came off.
pub fn is_on(approach: Approach, leg: Leg) -> Bool {
  leg.from < approach.shut_off <= leg.call.place()
}

// A coast for each approach. None costs more than `to_spare` milliseconds.
pub fn suggestions_for(
  route: Route,
  trace: Trace,
  approaches: [Approach],
  legs: [Leg],
  to_spare: Size,
) -> List<Coast> {
  claim result.size == approaches.size
  claim every it in result { it.cost(trace) <= to_spare }

  // A leg's suggested coasts never cost more, together, than its time in hand.
  claim every leg in legs { cost_on(leg, approaches, result, trace) <= leg.in_hand() }

  // With none in hand, not even a coast that seems to be free is suggested.
  claim every i, approach in approaches {
    if (any leg in legs { is_on(approach, leg) and leg.in_hand() == 0 }) {
      result[i].from == approach.shut_off
    } else {
      allowance = allowance_for(approach, approaches, legs, to_spare)
      result[i].from == approach.shut_off - longest_coast(route, trace, approach, allowance)
    }
  }

  approaches.map(approach => {
    sooner = if has_none_in_hand(approach, legs) {
      0
    } else {
      longest_coast(route, trace, approach, allowance_for(approach, approaches, legs, to_spare))
    }

    coast(route, trace, approach, sooner) else panic("it was found to be possible")
  })
}

pub fn has_none_in_hand(approach: Approach, legs: [Leg]) -> Bool {
  legs.any(leg => is_on(approach, leg) and leg.in_hand() == 0)
}

// The smaller of the time to spare and an equal share of the leg's time in hand, if it's on a leg.
fn allowance_for(approach: Approach, approaches: [Approach], legs: [Leg], to_spare: Size) -> Int {
  claim 0 <= result <= to_spare
  claim every leg in legs {
    if is_on(approach, leg) { result <= share_of(leg, approaches) }
  }

  claim result == to_spare
    or any leg in legs { is_on(approach, leg) and result == share_of(leg, approaches) }

  var allowance: Int = to_spare
  for leg in legs {
    if is_on(approach, leg) { allowance = min(allowance, share_of(leg, approaches)) }
  }

  allowance
}

fn share_of(leg: Leg, approaches: [Approach]) -> Int {
  leg.in_hand() / approaches.count(it => is_on(it, leg))
}

// The milliseconds that the leg's coasts cost together. There's a coast for each approach.
pub fn cost_on(leg: Leg, approaches: [Approach], coasts: [Coast], trace: Trace) -> Int {
  var total = 0
  for i, approach in approaches {
    if is_on(approach, leg) { total += coasts[i].cost(trace) }
  }

  total
}
