import ./fixtures { one_fix, option_with, weights_of }
import ./measures

const even = weights_of(10, 10, 10, 10)

fn order(outcomes: [Outcome], weights: Weights) -> List<Letter> {
  ranked(outcomes, weights).map(it => it.option.letter)
}

test "a score is the weighted average of the points, and the lowest wins" {
  outcomes = one_fix().outcomes()
  expect outcomes.map(it => it.score(even)) == [35.25, 22.5, 32.5]
  expect order(outcomes, even) == [:b, :c, :a]
  expect winners(outcomes, even) == [:b]

  impatient = weights_of(10, 0, 0, 30)
  expect outcomes.map(it => it.score(impatient)) == [30.0, 37.5, 67.5]
  expect winners(outcomes, impatient) == [:a]
}

test "an option that's ruled out comes last, even with the best score" {
  var given = one_fix()
  given.requirements.installs_offline = true
  expect order(given.outcomes(), even) == [:c, :b, :a]
  expect winners(given.outcomes(), even) == [:c]
}

test "nothing wins if everything is ruled out, or if there's nothing" {
  var given = one_fix()
  given.requirements.is_sandboxed = true
  expect winners(given.outcomes(), even) == []
  expect winners([], even) == []
}

test "options that tie share the win and the place" {
  var given = one_fix()
  given.options.insert(0, option_with(:runtime, :bundled, letter: :d))
  outcomes = given.outcomes()
  expect winners(outcomes, even) == [:d, :b]
  expect order(outcomes, even) == [:b, :d, :c, :a]
  expect outcomes.map(it => place(it, outcomes, even)) == [1, 4, 1, 3]
}

test "with no weight on anything, everything ties" {
  nothing = weights_of(0, 0, 0, 0)
  expect winners(one_fix().outcomes(), nothing) == [:a, :b, :c]
  expect one_fix().outcomes().all(it => it.score(nothing) == 0.0)
}

// A downloads 15 MB less than B, and needs 3 more builds. With these weights, equal budgets tie.
test "a lead of a few hundred-millionths of a point still wins" {
  var given = one_fix()
  given.options.truncate(2)
  weights = weights_of(5, 0, 1, 0)
  for (rebuilds, download, expected) in [
    (99_999, 99_998, "A"), (99_998, 99_999, "B"), (99_999, 99_999, "AB"),
  ] {
    given.budgets = measures.Each { rebuilds, labor: 99_999, download, waiting: 99_999 }
    expect winners(given.outcomes(), weights).map(it => it.label).join("") == expected
  }
}
