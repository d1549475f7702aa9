// Lemmas that tie a sweep's shortcut to the ranking.
part of tipping

proof fn the_leaders_are_the_winners(
  outcomes: [Outcome],
  weights: Weights,
  measure: Measure,
  weight: SearchedWeight,
) {
  spec trends = outcomes.map(outcome => Trend(outcome, weights, measure))
  claim leaders_at(trends, weight) == winners_at(outcomes, weights, measure, weight)

  spec lowest = lowest_at(trends, weight)
  proof picks_agree(
    trends,
    outcomes,
    it => if it.is_eligible and it.at(weight) == lowest { some(it.letter) } else { none },
    it => if wins_at(it, outcomes, weights, measure, weight) {
      some(it.option.letter)
    } else {
      none
    },
  )
}

// On the slider, the winners at a setting are those that the ranking gives once she's slid there.
pub proof fn the_ranking_agrees(
  outcomes: [Outcome],
  before: Weights,
  after: Weights,
  measure: Measure,
  weight: Weight,
) {
  require scoring.is_slid(before, after, measure, weight)
  claim winners_at(outcomes, before, measure, weight) == ranking.winners(outcomes, after)

  // Both compare the same burdens, so they pick the same options.
  prove every it in outcomes { burden_at(it, before, measure, weight) == it.burden(after) }
  proof picks_agree(
    outcomes,
    outcomes,
    it => if wins_at(it, outcomes, before, measure, weight) {
      some(it.option.letter)
    } else {
      none
    },
    it => if ranking.wins(it, outcomes, after) { some(it.option.letter) } else { none },
  )
}

proof fn picks_agree<T: Exact, U: Exact>(
  left: [T],
  right: [U],
  f: fn(T) -> Letter?,
  g: fn(U) -> Letter?,
) {
  require left.size == right.size and every i in 0..left.size { f(left[i]) == g(right[i]) }
  claim left.filter_map(f) == right.filter_map(g)

  if left.size > 0 {
    picks_agree(left[..left.size - 1], right[..left.size - 1], f, g)
  }
}
