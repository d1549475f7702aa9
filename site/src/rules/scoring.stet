// Turns an option's costs into points. Each cost is measured against a budget, and never against
// the other options, which is why they can come and go without disturbing one another.
import ./ledger { Line }
import ./measures { Each, Measure }
import ./packaging { Option }
import ./requirements { Breach, Requirements }
import ./scenario { Scenario }

pub const max_weight = 100

// Points are kept as whole numbers of this many parts.
pub const parts_in_point = 10_000

pub type Weight = Int where 0 <= it <= max_weight
pub type Weights = Each<Weight>

// The yearly amount of a cost that counts as 100 points.
pub type Budget = Int where 1 <= it <= 99_999, "Enter 1 to 99,999."

// All that's known about an option before any weight is applied.
pub data Outcome {
  option: Option,
  lines: List<Line>,
  costs: Each<Int>,
  points: Each<Int>,
  breaches: List<Breach>,
}

pub fn assess(
  scenario: Scenario,
  wanted: Requirements,
  budgets: Each<Budget>,
  option: Option,
) -> Outcome {
  lines = ledger.run_year(scenario, option)
  costs = ledger.totals(lines)
  breaches = requirements.breaches(wanted, scenario, option, lines)
  Outcome { option, lines, costs, points: points_of(costs, budgets), breaches }
}

fn points_of(costs: Each<Int>, budgets: Each<Budget>) -> Each<Int> {
  Each {
    rebuilds: points_for(costs.rebuilds, budgets.rebuilds),
    labor: points_for(costs.labor, budgets.labor),
    download: points_for(costs.download, budgets.download),
    waiting: points_for(costs.waiting, budgets.waiting),
  }
}

fn points_for(tenths: Int, budget: Budget) -> Int { tenths * 10 * parts_in_point / budget }

// Neither rounding nor going over the budget ever hides a difference in cost.
pub proof fn more_cost_is_more_points(less: Int, more: Int, budget: Budget) {
  require less < more
  claim points_for(less, budget) < points_for(more, budget)
}

pub fn Outcome.is_eligible(self) -> Bool { @breaches.is_empty() }

// The weighted sum of the points. Options are compared by this, and the lowest is the best.
pub fn Outcome.burden(self, weights: Weights) -> Int { weigh(@points, weights) }

fn weigh(points: Each<Int>, weights: Weights) -> Int {
  points.rebuilds * weights.rebuilds
    + points.labor * weights.labor
    + points.download * weights.download
    + points.waiting * weights.waiting
}

pub fn total_weight(weights: Weights) -> Int { Measure.all.sum(measure => weights.get(measure)) }

// How many points one cost adds to the score.
pub fn Outcome.share(self, weights: Weights, measure: Measure) -> F64 {
  as_points(@points.get(measure) * weights.get(measure), weights)
}

// The burden as people see it, which is the weighted average of the points.
pub fn Outcome.score(self, weights: Weights) -> F64 { as_points(@burden(weights), weights) }

pub fn score_of(costs: Each<Int>, budgets: Each<Budget>, weights: Weights) -> F64 {
  as_points(weigh(points_of(costs, budgets), weights), weights)
}

fn as_points(weighted: Int, weights: Weights) -> F64 {
  total = total_weight(weights)
  if total == 0 { 0.0 } else { F64(weighted) / F64(total * parts_in_point) }
}
