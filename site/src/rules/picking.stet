// When the page picks a hold, and for which options.
import ./holds
import ./packaging { Letter, Option, Source }
import ./ranking
import ./scenario { Library, Scenario }
import ./scoring { Outcome }
import ./study { Study }

pub fn is_picked(given: Study, option: Option) -> Bool {
  option.wants_best_hold and given.scenario.shares_updates
}

// What she gets when an edit turns `before` into `edited`.
pub fn after_edit(before: Study, edited: Study) -> Study {
  claim is_same_but_for_picks(result, edited)

  // She needn't pick again herself, whatever she changes but a weight, a name or another option.
  // Those pick nothing, so they leave an option's costs alone. A new option, such as a copy, comes
  // as it's made.
  spec is_rest_same = is_same_but_for_names(edited.scenario, before.scenario)
    and Study {
      ..edited,
      scenario: before.scenario,
      weights: before.weights,
      options: before.options,
    } == before

  claim every at, option in edited.options {
    if is_rest_same and every it in before.options {
      it.letter != option.letter or Option { ..it, name: option.name } == option
    } {
      identical(result.options[at], option)
    } else if option.wants_best_hold and edited.scenario.shares_updates {
      result.options[at].hold == holds.best(edited, option)
    }
  }

  Study { ..edited, options: edited.options.map(it => option_after_edit(before, edited, it)) }
}

// How the option would fare after a library's move, with any hold that the move would pick.
pub fn after_move(given: Study, option: Option, library: Int, to: Source) -> Outcome {
  given.assess(option_after_edit(given, given, option.moved(library, to)))
}

// What "Pick again" does.
pub fn picked_again(given: Study) -> Study {
  claim is_same_but_for_picks(result, given)
  claim every at, it in given.options {
    if it.wants_best_hold and given.scenario.shares_updates {
      result.options[at].hold == holds.best(given, it)
    }
  }

  Study { ..copy given, options: given.options.map(option => with_pick(given, option)) }
}

// What "Pick again" would change.
pub data Forecast {
  // The ticked options that have a better hold than their own, as they may once a weight has moved.
  overdue: List<Letter>,
  // This is none if the same options would win.
  new_winners: List<Letter>?,
}

// This runs at every step of a slider, so it's told the present `winners`, and searches only once.
pub fn forecast(given: Study, winners: [Letter]) -> Forecast {
  claim every letter: Letter {
    result.overdue.has(letter) == any it in given.options {
      it.letter == letter
        and it.wants_best_hold
        and given.scenario.shares_updates
        and it.hold != holds.best(given, it)
    }
  }

  // She's warned just when picking again would change who wins, and is told who then does.
  spec then = ranking.winners(picked_again(given).outcomes(), given.weights)
  claim if winners == ranking.winners(given.outcomes(), given.weights) {
    if then == winners { result.new_winners is none } else { result.new_winners == then }
  }

  picked = picked_again(given)
  var overdue = List<Letter>()
  for at, option in given.options {
    if picked.options[at].hold != option.hold { overdue.push(option.letter) }
  }

  if overdue.is_empty() { return Forecast { overdue, new_winners: none } }

  new_winners = ranking.winners(picked.outcomes(), picked.weights)
  Forecast { overdue, new_winners: if new_winners == winners { none } else { new_winners } }
}

fn option_after_edit(before: Study, edited: Study, option: Option) -> Option {
  if is_touched(before, edited, option) { with_pick(edited, option) } else { option }
}

// The weights are left out, since they have to leave the costs alone. So a hold may have stopped
// being the best, and picking it when another option comes, goes or changes could reorder the rest.
fn is_touched(before: Study, edited: Study, option: Option) -> Bool {
  unnamed(edited.scenario) != unnamed(before.scenario)
    or edited.requirements != before.requirements
    or edited.budgets != before.budgets
    or before.options.any(
      it => it.letter == option.letter and Option { ..it, name: option.name } != option
    )
}

// Gives every library the same name, so that a comparison sees only the rest.
fn unnamed(year: Scenario) -> Scenario {
  Scenario { ..year, libraries: year.libraries.map(it => Library { ..it, name: "Library" }) }
}

pub spec fn is_same_but_for_names(one: Scenario, other: Scenario) -> Bool {
  Scenario { ..one, libraries: other.libraries } == other
    and one.libraries.size == other.libraries.size
    and every at, it in other.libraries { Library { ..one.libraries[at], name: it.name } == it }
}

fn with_pick(given: Study, option: Option) -> Option {
  if not is_picked(given, option) { return option }
  Option { ..option, hold: holds.best(given, option) }
}

// Nothing changes but a hold whose box is ticked, while sharing is on, and that only to the best.
spec fn is_same_but_for_picks(after: Study, given: Study) -> Bool {
  identical(after, Study { ..given, options: after.options })
    and after.options.size == given.options.size
    and every at, option in given.options {
      identical(after.options[at], option)
        or (option.wants_best_hold
          and given.scenario.shares_updates
          and identical(after.options[at], Option { ..option, hold: holds.best(given, option) }))
    }
}
