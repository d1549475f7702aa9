import ../example
import ./fixtures { codec, one_fix, option_with, weights_of, year_of }
import ./measures { Each }
import ./packaging { Hold }
import ./requirements { Requirements }
import ./scenario { Name, Scenario }
import ./scoring { Weights }

// All three options do best with a hold of 5, and have 40. B's box isn't ticked.
fn all_at_40() -> Study {
  year = Scenario { ..year_of([(93, :fix(codec)), (100, :release)]), shares_updates: true }
  var given = Study { ..one_fix(), scenario: year }
  for edit option in given.options {
    model = option_with(:bundled, :bundled, letter: option.letter)
    option = Option { ..model, hold: 40, wants_best_hold: option.letter != :b }
  }

  given
}

fn holds_after(make_change: fn(edit Study)) -> List<Int> {
  var edited = all_at_40()
  make_change(edit edited)
  after_edit(all_at_40(), edited).options.map(option => Int(option.hold))
}

test "a change to what all the options face picks every ticked hold" {
  expect holds_after(it => it.scenario.events[1].day = 101) == [6, 40, 6]
  expect holds_after(it => it.scenario.estimates.response = 3) == [4, 40, 4]
  expect holds_after(it => it.scenario.library(codec).size = 16) == [5, 40, 5]
  expect holds_after(it => it.budgets.waiting = 1) == [0, 40, 0]
  expect holds_after(it => it.requirements.installs_offline = true) == [5, 40, 5]
}

test "a change to one option picks for no other" {
  expect holds_after(it => it.option(:a).targets = 4) == [5, 40, 40]
  expect holds_after(it => it.option(:c).move(codec, :system)) == [40, 40, 0]
  expect holds_after(it => it.option(:b).wants_best_hold = true) == [40, 5, 40]
  expect holds_after(it => it.option(:b).hold = 9) == [40, 9, 40]
}

test "nothing is picked by a weight, a copy, a removal, unticking, or with sharing off" {
  expect holds_after(it => it.weights = weights_of(0, 0, 0, 1)) == [40, 40, 40]
  expect holds_after(it => it.add_option(all_at_40().option(:a))) == [40, 40, 40, 40]
  expect holds_after(it => it.remove_option(:a)) == [40, 40]
  expect holds_after(it => it.option(:a).wants_best_hold = false) == [40, 40, 40]
  expect holds_after(it => it.scenario.shares_updates = false) == [40, 40, 40]
}

fn overdue(given: Study) -> List<Letter> {
  forecast(given, ranking.winners(given.outcomes(), given.weights)).overdue
}

test "picking again mends just the ticked holds that aren't the best" {
  var given = all_at_40()
  given.option(:a).hold = 5
  expect overdue(given) == [:c]
  given = picked_again(given)
  expect given.options.map(option => Int(option.hold)) == [5, 40, 5] and overdue(given) == []

  given = all_at_40()
  given.scenario.shares_updates = false
  expect overdue(given) == []
}

// Each hold, cost, score and ruling, in the order of the options.
fn figures(given: Study) -> List<(Int, Each<Int>, F64, Bool)> {
  given.outcomes()
    .map(it => (Int(it.option.hold), it.costs, it.score(given.weights), it.is_eligible()))
}

test "whatever is renamed, every hold, cost and score stays as it was" (
  holds: (Hold, Hold, Hold),
  weights: Weights,
  wanted: Requirements?,
  names: List<(u8, Name)>,
) {
  var given = Study { ..example.first_study(), weights }
  given.scenario.shares_updates = true
  if wanted is some(chosen) { given.requirements = chosen }
  for at, hold in [holds.0, holds.1, holds.2] {
    (given.options[at].hold, given.options[at].wants_best_hold) = (hold, true)
  }

  var edited = copy given
  for (pick, name) in names {
    at = pick % 9
    if at < 3 {
      edited.options[at].name = name
    } else {
      edited.scenario.libraries[at - 3].name = name
    }
  }

  expect figures(after_edit(given, edited)) == figures(given)
}
