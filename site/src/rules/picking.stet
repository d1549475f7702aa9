// When the page picks a hold, and for which options.
import ./holds
import ./packaging { Letter, Option, Source }
import ./scoring { Outcome }
import ./study { Study }

pub fn is_picked(given: Study, option: Option) -> Bool {
  option.wants_best_hold and given.scenario.shares_updates
}

// What she gets when an edit turns `before` into `edited`.
pub fn after_edit(before: Study, edited: Study) -> Study {
  Study { ..edited, options: edited.options.map(it => option_after_edit(before, edited, it)) }
}

// How the option would fare after a library's move, with any hold that the move would pick.
pub fn after_move(given: Study, option: Option, library: Int, to: Source) -> Outcome {
  var moved = copy option
  moved.move(library, to)
  given.assess(option_after_edit(given, given, moved))
}

// The ticked options that have a better hold than their own, as they may once a weight has moved.
pub fn overdue(given: Study) -> List<Letter> {
  given.options.filter(it => with_pick(given, it).hold != it.hold).map(it => it.letter)
}

pub fn pick_again(edit given: Study) {
  given.options = given.options.map(option => with_pick(given, option))
}

fn option_after_edit(before: Study, edited: Study, option: Option) -> Option {
  if is_touched(before, edited, option) { with_pick(edited, option) } else { option }
}

// The weights are left out, since they have to leave the costs alone. So a hold may have stopped
// being the best, and picking it when another option comes, goes or changes could reorder the rest.
fn is_touched(before: Study, edited: Study, option: Option) -> Bool {
  edited.scenario != before.scenario
    or edited.requirements != before.requirements
    or edited.budgets != before.budgets
    or before.options.any(it => it.letter == option.letter and it != option)
}

fn with_pick(given: Study, option: Option) -> Option {
  if not is_picked(given, option) { return option }
  Option { ..option, hold: holds.best(given, option) }
}
