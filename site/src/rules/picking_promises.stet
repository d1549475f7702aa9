// What picking a hold must do for her, and must never do, proved for every study.
import ./holds
import ./packaging { Hold, Option, Source }
import ./picking
import ./scoring { exact_score }
import ./study { Study }

// `picked` and `rival` are what the page shows with the hold that it picks, and with any other.
pub proof fn no_hold_that_counts_is_better(given: Study, option: Option, other: Hold) {
  spec hold = holds.best(given, option)
  claim if given.assess(Option { ..option, hold }) returns picked
      and given.assess(Option { ..option, hold: other }) returns rival {
    spec score = exact_score(picked.costs, given.budgets, given.weights)
    spec rival_score = exact_score(rival.costs, given.budgets, given.weights)
    if rival.is_eligible() or not picked.is_eligible() {
      score < rival_score or (score == rival_score and hold <= other)
    }
  }

  // The search's claim is about any two runs of the year. This is one.
  proof holds.an_assessment_is_a_run(given, option, hold)

  // And this is the other.
  proof holds.an_assessment_is_a_run(given, option, other)
}

pub proof fn a_pick_never_rules_out_needlessly(given: Study, option: Option, other: Hold) {
  spec hold = holds.best(given, option)
  claim if given.assess(Option { ..option, hold }) returns picked
      and given.assess(Option { ..option, hold: other }) returns rival {
    picked.is_eligible() or not rival.is_eligible()
  }

  // The search's claim is about any two runs of the year. This is one.
  proof holds.an_assessment_is_a_run(given, option, hold)

  // And this is the other.
  proof holds.an_assessment_is_a_run(given, option, other)
}

pub proof fn an_offered_move_is_what_she_gets(
  before: Study,
  edited: Study,
  at: Size,
  library: Int,
  to: Source,
) {
  require at < before.options.size and edited.options.size == before.options.size

  spec option = before.options[at]

  require identical(edited, Study { ..before, options: edited.options })
  require identical(edited.options[at], option.moved(library, to))

  claim if picking.after_move(before, option, library, to) returns offer
      and picking.after_edit(before, edited) returns after {
    identical(offer, after.assess(after.options[at]))
  }
}

// Any number of libraries and options may have new names.
spec fn is_renamed(before: Study, edited: Study) -> Bool {
  identical(edited, Study { ..before, scenario: edited.scenario, options: edited.options })
    and picking.is_same_but_for_names(edited.scenario, before.scenario)
    and edited.options.size == before.options.size
    and every at, it in edited.options {
      identical(it, Option { ..before.options[at], name: it.name })
    }
}

pub proof fn a_name_changes_no_hold(before: Study, edited: Study) {
  require is_renamed(before, edited)

  // A sound study repeats no letter.
  require every at, it in before.options {
    every other, rival in before.options { at == other or it.letter != rival.letter }
  }

  claim if picking.after_edit(before, edited) returns after { identical(after, edited) }
}
