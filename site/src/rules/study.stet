// Everything that the maintainer has entered.
import json { Json }
import ./measures { Each }
import ./packaging { Option }
import ./requirements { Requirements }
import ./scenario { Scenario }
import ./scoring { Budget, Outcome, Weights }

pub data Study {
  scenario: Scenario,
  options: List<Option>,
  requirements: Requirements,
  budgets: Each<Budget>,
  weights: Weights,
}

pub Study is Json

pub fn Study.assess(self, option: Option) -> Outcome {
  scoring.assess(@scenario, @requirements, @budgets, option)
}

pub fn Study.outcomes(self) -> List<Outcome> {
  claim result.size == @options.size
  claim every i in 0..result.size { identical(result[i], @assess(@options[i])) }

  @options.map(option => @assess(option))
}
