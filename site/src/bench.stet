// The study that's on the workbench, and what follows from it.
import ./rules/measures { Measure }
import ./rules/scoring { Weight }
import ./example
import ./rules/ranking

pub var study = example.first_study()

pub live scenario = @study.scenario
pub live weights = @study.weights
pub live outcomes = @study.outcomes()
pub live winners = ranking.winners(@outcomes, @weights)

pub fn set_weight(measure: Measure, weight: Weight) { @study.weights.set(measure, weight) }
