import ./fixtures { codec, one_fix, option_with, weights_of, year_of }
import ./scenario { Scenario }

// All three options do best with a hold of 5, and have 40. B's box isn't ticked.
fn overdue() -> Study {
  year = Scenario { ..year_of([(93, :fix(codec)), (100, :release)]), shares_updates: true }
  var given = Study { ..one_fix(), scenario: year }
  for edit option in given.options {
    model = option_with(:bundled, :bundled, letter: option.letter)
    option = Option { ..model, hold: 40, wants_best_hold: option.letter != :b }
  }

  given
}

fn holds_after(make_change: fn(edit Study)) -> List<Int> {
  var edited = overdue()
  make_change(edit edited)
  after_edit(overdue(), edited).options.map(option => Int(option.hold))
}

test "a change to what all the options face picks every ticked hold" {
  expect holds_after(it => it.scenario.events[1].day = 101) == [6, 40, 6]
  expect holds_after(it => it.scenario.estimates.response = 3) == [4, 40, 4]
  expect holds_after(it => it.scenario.library(codec).size = 16) == [5, 40, 5]
  expect holds_after(it => it.budgets.waiting = 1) == [0, 40, 0]
  expect holds_after(it => it.requirements.installs_offline = true) == [5, 40, 5]
}

test "a change to one option picks for no other" {
  expect holds_after(it => it.option(:a).targets = 4) == [5, 40, 40]
  expect holds_after(it => it.option(:c).move(codec, :system)) == [40, 40, 0]
  expect holds_after(it => it.option(:b).wants_best_hold = true) == [40, 5, 40]
  expect holds_after(it => it.option(:b).hold = 9) == [40, 9, 40]
}

test "nothing is picked by a weight, a copy, a removal, unticking, or with sharing off" {
  expect holds_after(it => it.weights = weights_of(0, 0, 0, 1)) == [40, 40, 40]
  expect holds_after(it => it.add_option(overdue().option(:a))) == [40, 40, 40, 40]
  expect holds_after(it => it.remove_option(:a)) == [40, 40]
  expect holds_after(it => it.option(:a).wants_best_hold = false) == [40, 40, 40]
  expect holds_after(it => it.scenario.shares_updates = false) == [40, 40, 40]
}
