// Puts outcomes in order. This is the first place where one option is compared with another.
import ./packaging { Letter }
import ./scoring { Outcome, Weights }

// Whatever is ruled out comes after whatever isn't.
pub fn is_ahead(one: Outcome, other: Outcome, weights: Weights) -> Bool {
  if one.is_eligible() != other.is_eligible() { return one.is_eligible() }
  one.burden(weights) < other.burden(weights)
}

// Counts from 1. Options that tie share a place.
pub fn place(outcome: Outcome, outcomes: [Outcome], weights: Weights) -> Int {
  claim if outcome.is_eligible() { (result == 1) == is_best(outcome, outcomes, weights) }

  1 + outcomes.count(rival => is_ahead(rival, outcome, weights))
}

pub spec fn is_among(outcome: Outcome, outcomes: [Outcome]) -> Bool {
  any it in outcomes { identical(it, outcome) }
}

// Whatever else is in the list, two options' places compare as the two themselves do.
pub proof fn places_follow_the_pair(
  one: Outcome,
  other: Outcome,
  outcomes: [Outcome],
  weights: Weights,
) {
  claim if not is_ahead(one, other, weights) {
    place(one, outcomes, weights) >= place(other, outcomes, weights)
  }

  claim if is_ahead(one, other, weights) and is_among(one, outcomes) {
    place(one, outcomes, weights) < place(other, outcomes, weights)
  }

  if outcomes.size > 0 {
    places_follow_the_pair(one, other, outcomes[..outcomes.size - 1], weights)
  }
}

// The best comes first, and options that tie are in the order of their letters.
pub fn ranked(outcomes: [Outcome], weights: Weights) -> List<Outcome> {
  claim is_permutation(result, outcomes)
  claim every later in 0..result.size {
    every earlier in 0..later {
      not is_listed_before(result[later], result[earlier], weights)
    }
  }

  outcomes.sorted_by(it => (not it.is_eligible(), it.burden(weights), Int(it.option.letter)))
}

// The order of two options depends on nothing but those two and the weights.
pub spec fn is_listed_before(one: Outcome, other: Outcome, weights: Weights) -> Bool {
  is_ahead(one, other, weights)
    or (not is_ahead(other, one, weights) and Int(one.option.letter) < Int(other.option.letter))
}

spec fn is_best(outcome: Outcome, outcomes: [Outcome], weights: Weights) -> Bool {
  outcome.is_eligible() and every rival in outcomes {
    if rival.is_eligible() { outcome.burden(weights) <= rival.burden(weights) }
  }
}

pub fn wins(outcome: Outcome, outcomes: [Outcome], weights: Weights) -> Bool {
  claim result == is_best(outcome, outcomes, weights)

  outcome.is_eligible() and not outcomes.any(rival => is_ahead(rival, outcome, weights))
}

// There are several in a tie, and none if every option is ruled out.
pub fn winners(outcomes: [Outcome], weights: Weights) -> List<Letter> {
  claim every it in outcomes {
    if wins(it, outcomes, weights) { result.has(it.option.letter) }
  }

  claim every letter in result {
    any it in outcomes { it.option.letter == letter and wins(it, outcomes, weights) }
  }

  outcomes.filter_map(it => if wins(it, outcomes, weights) { some(it.option.letter) } else { none })
}

// She's never told that nothing wins while an option meets her requirements.
pub proof fn something_wins_if_anything_can(outcomes: [Outcome], weights: Weights) {
  claim (any it in outcomes { it.is_eligible() })
    == (any it in outcomes { is_best(it, outcomes, weights) })

  // The last one either beats the winner among the rest, or leaves it the winner.
  if outcomes.size > 0 {
    spec rest = outcomes[..outcomes.size - 1]
    spec last = outcomes[outcomes.size - 1]
    something_wins_if_anything_can(rest, weights)
    if rest.first_where(it => is_best(it, rest, weights)) is some(best) {
      prove is_best(best, outcomes, weights) or is_best(last, outcomes, weights)
    } else {
      prove last.is_eligible() == is_best(last, outcomes, weights)
    }
  }
}
