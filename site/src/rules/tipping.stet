// How far one weight can move, while the others stay put, before the winner changes.
import ./measures { Measure }
import ./packaging { Letter }
import ./ranking
import ./scoring { Outcome, Parts, Weight, Weights, max_parts, max_weight }

part proofs/tipping

// Only the ratios of the weights matter, so a setting past a slider's end stands for one that she
// reaches by lowering the others.
pub const max_searched_weight = 1000

pub type SearchedWeight = Int where 0 <= it <= max_searched_weight

// An option's burden, with one weight at another setting.
pub spec fn burden_at(outcome: Outcome, weights: Weights, measure: Measure, weight: Int) -> Int {
  outcome.burden(weights) + outcome.points.parts.get(measure) * (weight - weights.get(measure))
}

pub spec fn wins_at(
  outcome: Outcome,
  outcomes: [Outcome],
  weights: Weights,
  measure: Measure,
  weight: Int,
) -> Bool {
  outcome.is_eligible() and every rival in outcomes {
    if rival.is_eligible() {
      burden_at(outcome, weights, measure, weight) <= burden_at(rival, weights, measure, weight)
    }
  }
}

pub spec fn winners_at(
  outcomes: [Outcome],
  weights: Weights,
  measure: Measure,
  weight: Int,
) -> [Letter] {
  outcomes.filter_map(it => if wins_at(it, outcomes, weights, measure, weight) {
    some(it.option.letter)
  } else {
    none
  })
}

// A burden is a straight line in any one weight. Each move of a slider tries thousands of settings,
// which is too many to weigh all four costs at.
type Trend { letter: Letter, is_eligible: Bool, at_zero: i128, slope: Parts }
  claim -3 * max_weight * max_parts <= @at_zero <= 3 * max_weight * max_parts

fn Trend.new(outcome: Outcome, weights: Weights, measure: Measure) -> Trend {
  claim every weight: SearchedWeight {
    result.at(weight) == burden_at(outcome, weights, measure, weight)
  }

  var others = copy weights
  others.set(measure, 0)
  Trend {
    letter: outcome.option.letter,
    is_eligible: outcome.is_eligible(),
    at_zero: outcome.burden(others),
    slope: outcome.points.parts.get(measure),
  }
}

fn Trend.at(self, weight: SearchedWeight) -> i128 {
  claim never panics

  @at_zero + @slope * weight
}

fn lowest_at(trends: [Trend], weight: SearchedWeight) -> i128? {
  claim every it in trends {
    if it.is_eligible { result is some(lowest) and lowest <= it.at(weight) }
  }

  claim if result is some(lowest) {
    any it in trends { it.is_eligible and it.at(weight) == lowest }
  }

  trends.filter_map(it => if it.is_eligible { some(it.at(weight)) } else { none }).min()
}

fn leaders_at(trends: [Trend], weight: SearchedWeight) -> List<Letter> {
  lowest = lowest_at(trends, weight)
  trends.filter_map(it => if it.is_eligible and it.at(weight) == lowest {
    some(it.letter)
  } else {
    none
  })
}

// Who wins at each setting of one weight, on its slider and past the end.
pub type Sweep { winners: List<List<Letter>> }
  claim @winners.size == max_searched_weight + 1

pub fn Sweep.new(outcomes: [Outcome], weights: Weights, measure: Measure) -> Sweep {
  claim every weight: SearchedWeight {
    result.at(weight) == winners_at(outcomes, weights, measure, weight)
  }

  trends = outcomes.map(outcome => Trend(outcome, weights, measure))
  prove every weight: SearchedWeight {
    leaders_at(trends, weight) == winners_at(outcomes, weights, measure, weight)
  } by {
    the_leaders_are_the_winners(outcomes, weights, measure, weight)
  }

  Sweep { winners: List.filled_by(max_searched_weight + 1, weight => leaders_at(trends, weight)) }
}

pub fn Sweep.at(self, weight: SearchedWeight) -> List<Letter> { @winners[weight] }

// Returns the nearest higher setting that has other winners.
pub fn Sweep.change_above(self, now: Weight) -> SearchedWeight? {
  claim if result is some(found) { found > now and @at(found) != @at(now) }
  claim every weight in 0..=1000 {
    if weight > now and @at(weight) != @at(now) { result is some(found) and found <= weight }
  }

  for weight in now + 1..=max_searched_weight {
    if @winners[weight] != @winners[now] { return weight }
  }

  none
}

pub fn Sweep.change_below(self, now: Weight) -> SearchedWeight? {
  claim if result is some(found) { found < now and @at(found) != @at(now) }
  claim every weight: Weight {
    if weight < now and @at(weight) != @at(now) { result is some(found) and found >= weight }
  }

  for weight in reverse 0..now {
    if @winners[weight] != @winners[now] { return weight }
  }

  none
}

// A run of settings that have the same winners. Both of its ends are included.
pub data Band { key from: Weight, to: Weight, winners: List<Letter> }

// The bands lie end to end over the first `count` settings, with no gap or overlap.
pub spec fn fill_the_track(bands: [Band], count: Int) -> Bool {
  count == start_of(bands, bands.size) and every i in 0..bands.size {
    bands[i].from == start_of(bands, i) and bands[i].from <= bands[i].to
  }
}

spec fn start_of(bands: [Band], index: Int) -> Int {
  if index == 0 { 0 } else { bands[index - 1].to + 1 }
}

spec fn Sweep.is_drawn_by(self, bands: [Band], count: Int) -> Bool {
  fill_the_track(bands, count) and every band in bands {
    every weight: Weight {
      if band.from <= weight <= band.to { band.winners == @at(weight) }
    }
  }
}

pub fn Sweep.bands(self) -> List<Band> {
  claim @is_drawn_by(result, max_weight + 1)

  var bands = List<Band>()
  for weight, winners in @winners[..max_weight + 1] {
    if bands.last()?.winners == winners {
      bands[bands.size - 1].to = weight
    } else {
      bands.push(Band { from: weight, to: weight, winners })
    }
  }

  bands
}
