// Everything that the maintainer has entered.
import json { Json }
import ./ledger { Line }
import ./measures { Each }
import ./packaging { Letter, Option }
import ./requirements { Requirements }
import ./scenario { Scenario }
import ./scoring { Budget, Outcome, Weights }

pub data Study {
  scenario: Scenario,
  options: List<Option>,
  requirements: Requirements,
  budgets: Each<Budget>,
  weights: Weights,
}

pub Study is Json

pub fn parse(text: Str) -> Study? {
  found = try json.try_decode<Study>(text)
  letters = Set.of(found.options.map(option => option.letter))
  if found.scenario.is_sound() and letters.size == found.options.size { found } else { none }
}

pub fn Study.option(self, letter: Letter) -> edit Option {
  @options[
    @options.find_where(option => option.letter == letter) else panic("no option has this letter")
  ]
}

pub fn Study.assess(self, option: Option) -> Outcome {
  scoring.assess(@scenario, @requirements, @budgets, option)
}

// How many points one event adds to an option's score.
pub fn Study.points_of(self, line: Line) -> F64 {
  scoring.score_of(ledger.totals([line]), @budgets, @weights)
}

pub fn Study.outcomes(self) -> List<Outcome> {
  claim result.size == @options.size
  claim every i in 0..result.size { identical(result[i], @assess(@options[i])) }

  @options.map(option => @assess(option))
}
