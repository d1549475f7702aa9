// Turns an option's costs into points. Each cost is measured against a budget, and never against
// the other options, which is why they can come and go without disturbing one another.
import ./ledger { Line }
import ./measures { Each, Measure }
import ./packaging { Option }
import ./requirements { Breach, Requirements }
import ./scenario { Scenario }

pub const max_weight = 100

pub type Weight = Int where 0 <= it <= max_weight
pub type Weights = Each<Weight>

// One weight is at its new setting, and the others are as they were.
pub spec fn is_slid(before: Weights, after: Weights, measure: Measure, weight: Weight) -> Bool {
  every it: Measure {
    after.get(it) == if it == measure { weight } else { before.get(it) }
  }
}

// The yearly amount of a cost that counts as 100 points.
pub type Budget = Int where 1 <= it <= 99_999, "Enter 1 to 99,999."

// There's room here for any Int of tenths, and room beyond it for the weights.
pub const max_parts: i128 = 100_000_000_000_000_000_000_000_000_000_000_000

pub type Parts = i128 where -max_parts <= it <= max_parts

// Each cost's points, as an exact fraction, so that no rounding can make or break a tie. The
// denominator comes from the budgets alone, so all of a study's options have the same one.
pub data Points { parts: Each<Parts>, parts_in_point: i128 }

// All that's known about an option before any weight is applied.
pub data Outcome {
  option: Option,
  lines: List<Line>,
  costs: Each<Int>,
  points: Points,
  breaches: List<Breach>,
}

pub fn assess(
  scenario: Scenario,
  wanted: Requirements,
  budgets: Each<Budget>,
  option: Option,
) -> Outcome {
  claim are_exact(result.points, result.costs, budgets)

  lines = ledger.run_year(scenario, option)
  costs = ledger.totals(lines)
  breaches = requirements.breaches(wanted, scenario, option, lines)
  Outcome { option, lines, costs, points: points_of(costs, budgets), breaches }
}

fn points_of(costs: Each<Int>, budgets: Each<Budget>) -> Points {
  claim never panics
  claim are_exact(result, costs, budgets)

  Each { rebuilds, labor, download, waiting } = budgets
  Points {
    parts: Each {
      rebuilds: i128(costs.rebuilds) * 10 * (labor * download * waiting),
      labor: i128(costs.labor) * 10 * (rebuilds * download * waiting),
      download: i128(costs.download) * 10 * (rebuilds * labor * waiting),
      waiting: i128(costs.waiting) * 10 * (rebuilds * labor * download),
    },
    parts_in_point: i128(rebuilds * labor) * (download * waiting),
  }
}

pub fn Outcome.is_eligible(self) -> Bool { @breaches.is_empty() }

// The weighted sum of the points' parts. Options are compared by this, and the lowest is the best.
pub fn Outcome.burden(self, weights: Weights) -> i128 { @points.weigh(weights) }

pub fn burden_of(costs: Each<Int>, budgets: Each<Budget>, weights: Weights) -> i128 {
  claim result == exact_score(costs, budgets, weights)

  points_of(costs, budgets).weigh(weights)
}

fn Points.weigh(self, weights: Weights) -> i128 {
  claim never panics

  @parts.rebuilds * weights.rebuilds
    + @parts.labor * weights.labor
    + @parts.download * weights.download
    + @parts.waiting * weights.waiting
}

pub fn total_weight(weights: Weights) -> Int { Measure.all.sum(measure => weights.get(measure)) }

// How many points one cost adds to the score.
pub fn Outcome.share(self, weights: Weights, measure: Measure) -> F64 {
  @points.average(@points.parts.get(measure) * weights.get(measure), weights)
}

// The burden as people see it, which is the weighted average of the points.
pub fn Outcome.score(self, weights: Weights) -> F64 { @points.score(weights) }

pub fn score_of(costs: Each<Int>, budgets: Each<Budget>, weights: Weights) -> F64 {
  points_of(costs, budgets).score(weights)
}

fn Points.score(self, weights: Weights) -> F64 { @average(@weigh(weights), weights) }

fn Points.average(self, weighted: i128, weights: Weights) -> F64 {
  total = total_weight(weights)
  if total == 0 { 0.0 } else { F64(weighted) / F64(@parts_in_point * total) }
}

// The rest is for claims. Every budget divides this, so nothing below is rounded.
pub spec fn common_scale(budgets: Each<Budget>) -> Int {
  budgets.rebuilds * budgets.labor * budgets.download * budgets.waiting
}

// A whole budget is 100 points, and a cost is in tenths.
pub spec fn parts_for_a_tenth(budgets: Each<Budget>, measure: Measure) -> Int {
  opaque

  claim result > 0 and result * (budgets.get(measure) * 10) == 100 * common_scale(budgets)

  match measure {
    :rebuilds => 10 * budgets.labor * budgets.download * budgets.waiting
    :labor => 10 * budgets.rebuilds * budgets.download * budgets.waiting
    :download => 10 * budgets.rebuilds * budgets.labor * budgets.waiting
    :waiting => 10 * budgets.rebuilds * budgets.labor * budgets.download
  }
}

pub spec fn are_exact(points: Points, costs: Each<Int>, budgets: Each<Budget>) -> Bool {
  points.parts_in_point == common_scale(budgets) and every measure: Measure {
    points.parts.get(measure) == costs.get(measure) * parts_for_a_tenth(budgets, measure)
  }
}

// The weighted average of the points, multiplied by the total weight and by the common scale. Both
// are the same for every option.
pub spec fn exact_score(costs: Each<Int>, budgets: Each<Budget>, weights: Weights) -> Int {
  Measure.all.sum(it => costs.get(it) * parts_for_a_tenth(budgets, it) * weights.get(it))
}

pub proof fn a_burden_is_the_exact_score(
  outcome: Outcome,
  budgets: Each<Budget>,
  weights: Weights,
) {
  require are_exact(outcome.points, outcome.costs, budgets)
  claim outcome.burden(weights) == exact_score(outcome.costs, budgets, weights)
}

// Going over the budget never hides a difference in cost.
pub proof fn more_cost_is_more_points(less: Outcome, more: Outcome, budgets: Each<Budget>) {
  require are_exact(less.points, less.costs, budgets)
    and are_exact(more.points, more.costs, budgets)
  claim every measure: Measure {
    if less.costs.get(measure) < more.costs.get(measure) {
      less.points.parts.get(measure) < more.points.parts.get(measure)
    }
  }
}
