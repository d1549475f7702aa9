// The study as the page shows it, and what follows from it.
import ../bench
import ../rules/measures { Each }
import ../rules/picking
import ../rules/ranking
import ../rules/study as studies { Study }
import ./slider

pub live study = slider.with_unsaved_weights(bench.saved_study)
pub live scenario = @study.scenario
pub live weights = @study.weights

// Weights leave the costs alone, so they're left out here, and a slider doesn't run the year again.
live unweighted = Study {
  ..@study,
  weights: Each { rebuilds: 0, labor: 0, download: 0, waiting: 0 },
}

pub live outcomes = @unweighted.outcomes()
pub live winners = ranking.winners(@outcomes, @weights)
pub live picks_any_hold = @study.options.any(option => picking.is_picked(@study, option))
pub live forecast = picking.forecast(@study, @winners)
