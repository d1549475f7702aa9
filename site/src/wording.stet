// How numbers and results are put into words.
import ./rules/measures { Measure }
import ./rules/packaging { Letter, Option }
import ./rules/ranking
import ./rules/scoring { Outcome, Weight, Weights, max_weight }
import ./rules/tipping { SearchedWeight }

pub fn tenths(amount: Int) -> Text {
  whole = (amount / 10).with_commas()
  if amount % 10 == 0 { whole } else { "{whole}.{amount % 10}" }
}

pub fn points(score: F64) -> Text { with_commas(score.round_to(1), 1) }

pub fn with_commas(number: F64, places: Int) -> Text {
  require number >= 0.0 and places > 0

  digits = number.to_fixed(places)
  point = digits.size - places - 1
  whole = digits[..point].to_int() else panic("no score is this large")
  "{whole.with_commas()}{digits[point..]}"
}

pub fn quantity(amount: Int, measure: Measure) -> Text {
  "{tenths(amount)} {unit(amount, measure)}"
}

pub fn unit(amount: Int, measure: Measure) -> Text {
  if amount == 10 { measure.unit.strip_suffix("s") else measure.unit } else { measure.unit }
}

pub table ordinal(place: Int) -> Text {
  1    => "1st"
  2    => "2nd"
  3    => "3rd"
  else => "{place}th"
}

pub fn listed(names: [Text]) -> Text {
  claim every name in names { result.contains(name) }

  last = names.last() else return ""
  if names.size == 1 { last } else { "{names[..names.size - 1].join(", ")} and {last}" }
}

// `options` has to be all of them, since one that's ruled out can share a name too.
fn name_of(option: Option, options: [Option]) -> Text {
  name = option.tidy_name()
  if option.shares_name(options) { name + option.letter.suffix() } else { name }
}

fn names_of(letters: [Letter], options: [Option]) -> Text {
  listed(options.filter(it => letters.has(it.letter)).map(it => name_of(it, options)))
}

// Returns a headline, and a sentence to go under it.
pub fn verdict(outcomes: [Outcome], weights: Weights) -> (Text, Text) {
  if outcomes.is_empty() { return ("Nothing to compare", "Add an option to begin.") }

  field = ranking.ranked(outcomes, weights).filter(it => it.is_eligible())
  winners = ranking.winners(outcomes, weights)
  options = outcomes.map(it => it.option)
  names = names_of(winners, options)
  if winners.is_empty() {
    return ("No option wins", "Each one fails a hard requirement.")
  }

  if field.size == 1 {
    return ("{names} wins", "No other option is in the running.")
  }

  if scoring.total_weight(weights) == 0 {
    return ("It's a tie", "Every weight is zero. Raise one.")
  }

  if winners.size > 1 { return ("It's a tie", "{names} score the same.") }

  // The lead is the difference between the scores as they're printed.
  lead = field[1].score(weights).round_to(1) - field[0].score(weights).round_to(1)
  margin = if lead == 0.0 { "less than 0.1" } else { points(lead) }
  ("{names} wins", "It leads {name_of(field[1].option, options)} by {margin} points.")
}

pub fn if_picked_again(winners: [Letter], options: [Option]) -> Text {
  verb = if winners.size == 1 { "win" } else { "tie" }
  "{names_of(winners, options)} would {verb} if the holds were picked again."
}

pub fn overdue_holds(letters: [Letter]) -> Text {
  "At these weights, another hold is best for {listed(letters.map(it => Text(it.label)))}. Moving a weight never changes a hold."
}

pub fn tipping_point(
  now: Weight,
  then: SearchedWeight,
  winners: [Letter],
  options: [Option],
) -> Text {
  shift = "{if then > now { "Up" } else { "Down" }} {(then - now).abs().with_commas()}"
  setting = "{then.with_commas()}{if then > max_weight { " (off the scale)" } else { "" }}"
  verb = if winners.size == 1 { "wins" } else { "tie" }
  "{shift}, at {setting}: {names_of(winners, options)} {verb}"
}

expect points(999.96) == "1,000.0" and points(1_234_567.0) == "1,234,567.0"
expect quantity(10, :waiting) == "1 day"
expect quantity(12_345, :download) == "1,234.5 MB"
expect listed(["a", "b", "c"]) == "a, b and c"
