// How much sooner to shut off on each approach. The page suggests it, and a person can change it.
import ./rules/coasting { Approach, Coast }
import ./rules/suggestions { suggestions_for }
import ./session

// The milliseconds that a suggestion may add to each approach, if its leg has them in hand.
pub var allowance: Size = 2000

// Meters, by the position at which the driver really shut off.
var choices = Map<Int, Int>()

// These two have a coast for each of the review's approaches.
pub live suggestions =
  suggestions_for(session.route, session.trace, session.review.approaches, session.legs, @allowance)

pub live coasts = List.filled_by(
  @suggestions.size,
  i => chosen_for(session.review.approaches[i]) else @suggestions[i],
)

// A choice lapses if the train is changed so that it can't be coasted.
fn chosen_for(approach: Approach) -> Coast? {
  coasting.coast(session.route, session.trace, approach, try @choices.get(approach.shut_off))
}

pub fn choose(approach: Approach, sooner: Int) { @choices[approach.shut_off] = sooner }

pub fn forget_choices() { @choices = Map<Int, Int>() }

pub fn set_allowance(milliseconds: Size) {
  @allowance = milliseconds
  forget_choices()
}
