// Everything that the maintainer has entered.
import json { Json }
import ./ledger { Line }
import ./measures { Each, Measure }
import ./packaging { Letter, Option }
import ./requirements { Breach, Requirements }
import ./scenario { Scenario, max_name_length }
import ./scoring { Budget, Outcome, Weight, Weights }

pub data Study {
  scenario: Scenario,
  options: List<Option>,
  requirements: Requirements,
  budgets: Each<Budget>,
  weights: Weights,
}

pub Study is Json

// A source for a library that isn't there means nothing, so it's dropped, and the study is kept.
pub fn parse(text: Str) -> Study? {
  claim if result is some(parsed) { parsed.is_sound() }

  var found = try json.try_decode<Study>(text)
  for edit option in found.options {
    option.sources.retain((id, _) => found.scenario.has_library(id))
  }

  if found.is_sound() { found } else { none }
}

// The page checks this of whatever it loads, and after every change.
pub fn Study.is_sound(self) -> Bool {
  @scenario.is_sound()
    and Set.of(@options.map(option => option.letter)).size == @options.size
    and @options.all(option => option.sources.all((id, _) => @scenario.has_library(id)))
}

pub fn Study.option(self, letter: Letter) -> edit Option {
  @options[
    @options.find_where(option => option.letter == letter) else panic("no option has this letter")
  ]
}

pub fn Study.free_letter(self) -> Letter? {
  Letter.all.first_where(letter => not @options.any(option => option.letter == letter))
}

// Does nothing if every letter is taken.
pub fn Study.add_option(edit self, model: Option) {
  claim identical(self, Study { ..old self, options: @options })
  claim every i, option in old @options { identical(@options[i], option) }

  // The new one differs from its model only in its name, and in a letter that no other has.
  spec has_room = any it: Letter {
    every option in old @options { option.letter != it }
  }

  claim @options.size == old @options.size + if has_room { 1 } else { 0 }
  claim every added in @options[old @options.size..] {
    identical(added, Option { ..model, letter: added.letter, name: added.name })
      and every option in old @options { option.letter != added.letter }
  }

  letter = @free_letter() else return
  var added = Option { ..model, letter }
  if added.shares_name(@options) {
    // A long name is cut to make room.
    suffix = letter.suffix()
    added.name = "{model.name.first_chars(max_name_length - suffix.char_count())}{suffix}"
  }

  @options.push(added)
}

pub fn Study.remove_option(edit self, letter: Letter) {
  claim identical(self, Study { ..old self, options: @options })
  claim identical(@options, (old @options).filter(option => option.letter != letter))

  @options.retain(option => option.letter != letter)
}

pub fn Study.add_library(edit self) {
  // It starts inside every package.
  claim if (old self).is_sound() {
    @scenario.libraries.last() is some(added)
      and every option in @options { option.source(added.id) == :bundled }
  }

  @scenario.add_library()
}

// The options forget it too, since a later library may get the same id.
pub fn Study.remove_library(edit self, id: Int) {
  claim not @scenario.has_library(id)
  claim every option in @options { not option.sources.has(id) }
  claim every i, option in old @options {
    every other: Int {
      other == id or @options[i].source(other) == option.source(other)
    }
  }

  @scenario.remove_library(id)
  for edit option in @options { option.sources.retain((library, _) => library != id) }
}

// What moving a slider does.
pub fn Study.with_weight(self, measure: Measure, weight: Weight) -> Study {
  claim identical(result, Study { ..self, weights: result.weights })
  claim scoring.is_slid(@weights, result.weights, measure, weight)

  var slid = copy self
  slid.weights.set(measure, weight)
  slid
}

pub fn Study.assess(self, option: Option) -> Outcome {
  // The other claims speak of an outcome's option, so it has to be the one that she entered.
  claim identical(result.option, option)

  // explaining.reasons goes on from here, and claims that each breach becomes a sentence.
  claim result.is_eligible() == requirements.are_met(@requirements, @scenario, option, result.lines)
  claim every breach: Breach {
    result.breaches.has(breach) == breach.is_true(@requirements, @scenario, option, result.lines)
  }

  scoring.assess(@scenario, @requirements, @budgets, option)
}

// How many points one event adds to an option's score.
pub fn Study.points_of(self, line: Line) -> F64 {
  scoring.score_of(ledger.totals([line]), @budgets, @weights)
}

pub fn Study.outcomes(self) -> List<Outcome> {
  claim result.size == @options.size
  claim every i in 0..result.size { identical(result[i], @assess(@options[i])) }

  @options.map(option => @assess(option))
}
