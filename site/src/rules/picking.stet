// When the page picks a hold, and for which options.
import ./holds
import ./packaging { Letter, Option, Source }
import ./ranking
import ./scenario { Library, Name, Scenario }
import ./scoring { Outcome }
import ./study { Study }

pub fn is_picked(given: Study, option: Option) -> Bool {
  option.wants_best_hold and given.scenario.shares_updates
}

// What she gets when an edit turns `before` into `edited`.
pub fn after_edit(before: Study, edited: Study) -> Study {
  claim is_same_but_for_picks(result, edited)

  // A weight, a name or another option picks nothing, so it leaves this option's costs alone.
  claim every at, option in edited.options {
    if leaves_alone(before, edited, option) { identical(result.options[at], option) }
  }

  // After any other change, she needn't pick again herself.
  claim every at, option in edited.options {
    if option.wants_best_hold and edited.scenario.shares_updates {
      leaves_alone(before, edited, option) or result.options[at].hold == holds.best(edited, option)
    }
  }

  Study { ..edited, options: edited.options.map(it => option_after_edit(before, edited, it)) }
}

// How the option would fare after a library's move, with any hold that the move would pick.
pub fn after_move(given: Study, option: Option, library: Int, to: Source) -> Outcome {
  // A move changes just this option, and doesn't even do that if the library is there already.
  moved = option.moved(library, to)
  given.assess(if is_altered(moved, given) { with_pick(given, moved) } else { moved })
}

// What "Pick again" does.
pub fn picked_again(given: Study) -> Study {
  claim is_same_but_for_picks(result, given)
  claim every at, it in given.options {
    if it.wants_best_hold and given.scenario.shares_updates {
      result.options[at].hold == holds.best(given, it)
    }
  }

  Study { ..copy given, options: given.options.map(option => with_pick(given, option)) }
}

// What "Pick again" would change.
pub data Forecast {
  // The ticked options that have a better hold than their own, as they may once a weight has moved.
  overdue: List<Letter>,
  // This is none if the same options would win.
  new_winners: List<Letter>?,
}

// This runs at every step of a slider, so it's told the present `winners`, and searches only once.
pub fn forecast(given: Study, winners: [Letter]) -> Forecast {
  claim every letter: Letter {
    result.overdue.has(letter) == any it in given.options {
      it.letter == letter
        and it.wants_best_hold
        and given.scenario.shares_updates
        and it.hold != holds.best(given, it)
    }
  }

  // She's warned just when picking again would change who wins, and is told who then does.
  spec then = ranking.winners(picked_again(given).outcomes(), given.weights)
  claim if winners == ranking.winners(given.outcomes(), given.weights) {
    if then == winners { result.new_winners is none } else { result.new_winners == then }
  }

  picked = picked_again(given)
  var overdue = List<Letter>()
  for at, option in given.options {
    if picked.options[at].hold != option.hold { overdue.push(option.letter) }
  }

  if overdue.is_empty() { return Forecast { overdue, new_winners: none } }

  new_winners = ranking.winners(picked.outcomes(), picked.weights)
  Forecast { overdue, new_winners: if new_winners == winners { none } else { new_winners } }
}

fn option_after_edit(before: Study, edited: Study, option: Option) -> Option {
  if affects_every_option(before, edited) or is_altered(option, before) {
    with_pick(edited, option)
  } else {
    option
  }
}

// The weights are left out, since they have to leave the costs alone. So a hold may have stopped
// being the best, and picking it when another option comes, goes or changes could reorder the rest.
fn affects_every_option(before: Study, edited: Study) -> Bool {
  unnamed_year(edited.scenario) != unnamed_year(before.scenario)
    or edited.requirements != before.requirements
    or edited.budgets != before.budgets
}

// Whether the option differs from the one that had its letter. A new one, such as a copy, doesn't.
fn is_altered(option: Option, before: Study) -> Bool {
  before.options.any(
    it => it.letter == option.letter and unnamed_option(it) != unnamed_option(option)
  )
}

// Renaming picks nothing, so options and libraries are compared with this in place of their names.
const no_name: Name = "Unnamed"

fn unnamed_option(option: Option) -> Option { Option { ..option, name: no_name } }

fn unnamed_year(year: Scenario) -> Scenario {
  Scenario { ..year, libraries: year.libraries.map(it => Library { ..it, name: no_name }) }
}

fn with_pick(given: Study, option: Option) -> Option {
  if not is_picked(given, option) { return option }
  Option { ..option, hold: holds.best(given, option) }
}

// Nothing changes but a hold whose box is ticked, while sharing is on, and that only to the best.
spec fn is_same_but_for_picks(after: Study, given: Study) -> Bool {
  identical(after, Study { ..given, options: after.options })
    and after.options.size == given.options.size
    and every at, option in given.options {
      identical(after.options[at], option)
        or (option.wants_best_hold
          and given.scenario.shares_updates
          and identical(after.options[at], Option { ..option, hold: holds.best(given, option) }))
    }
}

// All that the edit has changed is weights, names and other options. `option` may be a new one.
spec fn leaves_alone(before: Study, edited: Study, option: Option) -> Bool {
  is_same_but_for_names(edited.scenario, before.scenario)
    and Study {
      ..edited,
      scenario: before.scenario,
      weights: before.weights,
      options: before.options,
    } == before
    and every it in before.options {
      it.letter != option.letter or Option { ..it, name: option.name } == option
    }
}

pub spec fn is_same_but_for_names(one: Scenario, other: Scenario) -> Bool {
  Scenario { ..one, libraries: other.libraries } == other
    and one.libraries.size == other.libraries.size
    and every at, it in other.libraries { Library { ..one.libraries[at], name: it.name } == it }
}
