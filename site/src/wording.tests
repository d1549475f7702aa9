import json
import ./example
import ./explaining
import ./rules/measures { Each }
import ./rules/packaging { Source }
import ./rules/requirements { Requirements }
import ./rules/scenario { Estimates }
import ./rules/scoring { Budget }
import ./rules/study { Study }

// README.md's formula, without the page's fractions.
fn plain_score(costs: Each<Int>, budgets: Each<Budget>, weights: Weights) -> F64 {
  var weighted = 0.0, total = 0.0
  for measure in Measure.all {
    used = F64(costs.get(measure)) / 10.0 / F64(budgets.get(measure))
    weighted += 100.0 * used * F64(weights.get(measure))
    total += F64(weights.get(measure))
  }

  if total == 0.0 { 0.0 } else { weighted / total }
}

test "with any figures, the scores follow the formula and the verdict names the winners" (
  estimates: Estimates,
  budgets: Each<Budget>,
  weights: Weights,
  wanted: Requirements?,
  moves: List<(u8, u8, Source)>,
) {
  var given = Study { ..example.first_study(), budgets, weights }
  given.scenario.estimates = estimates
  if wanted is some(chosen) { given.requirements = chosen }
  for (option, library, source) in moves { given.options[option % 3].move(library % 6 + 1, source) }

  outcomes = given.outcomes()
  winners = ranking.winners(outcomes, weights)
  (headline, detail) = verdict(outcomes, weights)
  expect (headline == "No option wins") == winners.is_empty()
  expect (headline == "It's a tie") == (winners.size > 1)
  for outcome in outcomes {
    expected = plain_score(outcome.costs, budgets, weights)
    shares = Measure.all.map(measure => outcome.share(weights, measure)).sum()
    for found in [outcome.score(weights), shares] {
      expect (found - expected).abs() <= expected * 1e-12
    }

    (letter, name) = (outcome.option.letter, outcome.option.name)
    expect (headline == "{name} wins") == (winners == [letter])
    if detail.ends_with("score the same.") { expect detail.contains(name) == winners.has(letter) }
    expect explaining.reasons(outcome.breaches, given.scenario).is_empty() == outcome.is_eligible()
  }
}

// Each edit picks one of the file's figures, and writes another in its place.
test "a file with altered figures is refused, or else can be scored, explained and saved" (
  wanted: Requirements,
  edits: List<(u8, Int)>,
) {
  file = json.encode(Study { ..example.first_study(), requirements: wanted })
  var pieces = file.split(':').list().map(piece => Text(piece))
  figures = List.filled_by(pieces.size, at => at).filter(at => pieces[at][0].is_digit())
  for (pick, figure) in edits {
    at = figures[Int(pick) % figures.size]
    before = copy pieces[at]
    pieces[at] = "{figure}{before.trim_start_chars(ascii_set("0123456789"))}"
    opened = study.parse(pieces.join(":")) else {
      pieces[at] = before
      continue
    }

    expect study.parse(json.encode(opened)) == opened
    outcomes = opened.outcomes()
    is_hopeless =
      outcomes.all(it => not explaining.reasons(it.breaches, opened.scenario).is_empty())
    expect (verdict(outcomes, opened.weights).0 == "No option wins") == is_hopeless
  }
}
