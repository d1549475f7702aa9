// Finds an option's best hold. Running the year for each of the 91 would make editing slow, so it's
// run for the shortest and the longest, and the rest are worked out from those two.
import ./ledger { Line }
import ./measures { Each }
import ./packaging { Hold, Option, max_hold }
import ./requirements
import ./scenario { Scenario }
import ./scoring
import ./study { Study }

// What a hold does to one event. Under any hold from `least_hold` up, it ships when it would under
// the longest, and under a shorter one it ships when it would under none.
data Effect { least_hold: Int, spares_update: Bool, unheld_wait: Int, held_wait: Int }

fn effect_on(year: Scenario, unheld: Line, held: Line) -> Effect {
  (unheld_wait, held_wait) = (unheld.amount(:waiting), held.amount(:waiting))
  if unheld.shipment is some(it) and held.shipment?.day != it.day {
    release = year.next_release(it.day) else panic("work is only ever held for a release")
    Effect { least_hold: release - it.day, spares_update: it.is_payer, unheld_wait, held_wait }
  } else {
    Effect { least_hold: 0, spares_update: false, unheld_wait, held_wait }
  }
}

fn Effect.wait(self, hold: Hold) -> Int {
  if hold >= @least_hold { @held_wait } else { @unheld_wait }
}

fn Effect.spares(self, hold: Hold) -> Bool { @spares_update and hold >= @least_hold }

// How an option would fare with one hold.
data Trial { costs: Each<Int>, is_allowed: Bool }

// There's an item for each hold.
fn trials(given: Study, option: Option) -> List<Trial> {
  year = given.scenario
  unheld = ledger.run_year(year, Option { ..option, hold: 0 })
  held = ledger.run_year(year, Option { ..option, hold: max_hold })
  effects = List.filled_by(unheld.size, at => effect_on(year, unheld[at], held[at]))
  (base, update) = (ledger.totals(unheld), ledger.update_costs(year, option))

  // With no lines, this finds just the failures that no hold can mend.
  can_be_allowed = requirements.breaches(given.requirements, year, option, []).is_empty()

  List.filled_by(max_hold + 1, hold => {
    spared = effects.count(it => it.spares(hold))
    costs = Each {
      rebuilds: base.rebuilds - spared * update.rebuilds,
      labor: base.labor - spared * update.labor,
      download: base.download - spared * update.download,
      waiting: effects.sum(it => it.wait(hold)),
    }

    is_allowed = can_be_allowed
      and not given.requirements.labor_hours.is_passed_by(costs.labor)
      and not effects.any(it => given.requirements.wait_days.is_passed_by(it.wait(hold)))
    Trial { costs, is_allowed }
  })
}

// Whatever rules the option out comes after whatever doesn't.
pub fn best(given: Study, option: Option) -> Hold {
  ranks = trials(given, option)
    .map(it => (not it.is_allowed, scoring.burden_of(it.costs, given.budgets, given.weights)))

  var found: Hold = 0
  for hold in 1..=max_hold {
    if ranks[hold] < ranks[found] { found = hold }
  }

  found
}
