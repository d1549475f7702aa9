// Finds an option's best hold. Running the year for each of the 91 would make editing slow, so it's
// run for the shortest and the longest, and the rest are worked out from those two.
import ./ledger { Line }
import ./measures { Each, Measure }
import ./packaging { Hold, Option, max_hold }
import ./prices
import ./requirements { Limit, Requirements }
import ./scenario { Scenario }
import ./scoring { Outcome, exact_score }
import ./sharing_promises {
  cost, fewer_updates_cost_less, is_the_year, pays_before, plan_of, priced, updates_before,
}
import ./shipping { Shipment }
import ./study { Study }
import ./timetable { due_day, ready_day }

part proofs/holds

// What a hold does to one event. Under any hold from `least_hold` up, it ships when it would under
// the longest, and under a shorter one it ships when it would under none.
data Effect { least_hold: Int, spares_update: Bool, unheld_wait: Int, held_wait: Int }

fn effect_on(year: Scenario, unheld: Line, held: Line) -> Effect {
  claim result.unheld_wait == unheld.amount(:waiting) and result.held_wait == held.amount(:waiting)
  claim result.is_timed_by(year, unheld, held)

  (unheld_wait, held_wait) = (unheld.amount(:waiting), held.amount(:waiting))
  if unheld.shipment is some(it) and held.shipment?.day != it.day {
    release = year.next_release(it.day) else panic("work is only ever held for a release")
    Effect { least_hold: release - it.day, spares_update: it.is_payer, unheld_wait, held_wait }
  } else {
    Effect { least_hold: 0, spares_update: false, unheld_wait, held_wait }
  }
}

fn Effect.wait(self, hold: Hold) -> Int {
  if hold >= @least_hold { @held_wait } else { @unheld_wait }
}

fn Effect.spares(self, hold: Hold) -> Bool { @spares_update and hold >= @least_hold }

// All that it takes to tell how an option would fare with any hold.
data Outlook {
  unheld_costs: Each<Int>,
  update_costs: Each<Int>,
  effects: List<Effect>,
  // Whether it meets the requirements that no hold bears on.
  can_be_allowed: Bool,
}

fn Outlook.new(given: Study, option: Option) -> Outlook {
  claim every hold: Hold { result.is_exact(given, option, hold) }

  year = given.scenario
  unheld = ledger.run_year(year, Option { ..option, hold: 0 })
  held = ledger.run_year(year, Option { ..option, hold: max_hold })
  outlook = Outlook {
    unheld_costs: ledger.totals(unheld),
    update_costs: ledger.update_costs(year, option),
    effects: List.filled_by(unheld.size, at => effect_on(year, unheld[at], held[at])),
    can_be_allowed: requirements.breaches(given.requirements, year, option, []).is_empty(),
  }

  prove is_the_year(unheld, year, Option { ..option, hold: 0 })
  prove is_the_year(held, year, Option { ..option, hold: max_hold })
  prove every at, it in outlook.effects { it.is_timed_by(year, unheld[at], held[at]) }
  prove every at, it in outlook.effects { it.unheld_wait == waited(unheld[at], year, option, 0) }
  prove every at, it in outlook.effects { it.held_wait == waited(held[at], year, option, max_hold) }
  prove every measure: Measure {
    outlook.unheld_costs.get(measure) == cost(unheld, year, Option { ..option, hold: 0 }, measure)
  }

  prove every hold: Hold { outlook.is_exact(given, option, hold) } by {
    an_outlook_is_exact(given, option, hold, unheld, held, outlook)
  }

  outlook
}

// How an option would fare with one hold.
data Prospect { costs: Each<Int>, is_allowed: Bool }

fn Outlook.prospect(self, wanted: Requirements, hold: Hold) -> Prospect {
  claim every measure: Measure { result.costs.get(measure) == @cost_at(hold, measure) }
  claim result.is_allowed == @is_allowed_at(wanted, hold)

  spared = @effects.count(it => it.spares(hold))
  costs = Each {
    rebuilds: @unheld_costs.rebuilds - spared * @update_costs.rebuilds,
    labor: @unheld_costs.labor - spared * @update_costs.labor,
    download: @unheld_costs.download - spared * @update_costs.download,
    waiting: @effects.sum(it => it.wait(hold)),
  }

  is_allowed = @can_be_allowed
    and not wanted.labor_hours.is_passed_by(costs.labor)
    and not @effects.any(it => wanted.wait_days.is_passed_by(it.wait(hold)))
  Prospect { costs, is_allowed }
}

// There's an item for each hold.
fn prospects(given: Study, option: Option) -> List<Prospect> {
  claim result.size == max_hold + 1
  claim every hold: Hold {
    every run: Outcome {
      if is_run_with(run, given, option, hold) {
        result[hold].costs == run.costs and result[hold].is_allowed == run.is_eligible()
      }
    }
  }

  outlook = Outlook(given, option)
  List.filled_by(max_hold + 1, hold => outlook.prospect(given.requirements, hold))
}

// Whatever rules the option out comes after whatever doesn't.
pub fn best(given: Study, option: Option) -> Hold {
  // picking_promises.stet says this of what the page shows. A shorter hold has to score worse.
  claim every hold: Hold {
    every picked: Outcome {
      every rival: Outcome {
        if is_run_with(picked, given, option, result) and is_run_with(rival, given, option, hold) {
          (picked.is_eligible() or not rival.is_eligible())
            and if picked.is_eligible() == rival.is_eligible() {
              exact_score(picked.costs, given.budgets, given.weights) + Int(result > hold)
                <= exact_score(rival.costs, given.budgets, given.weights)
            }
        }
      }
    }
  }

  ranks = prospects(given, option)
    .map(it => (not it.is_allowed, scoring.burden_of(it.costs, given.budgets, given.weights)))
  first_lowest(ranks)
}

fn first_lowest(ranks: [(Bool, i128)]) -> Size {
  proved require not ranks.is_empty()
  claim result < ranks.size
  claim every at, rank in ranks {
    if at < result { ranks[result] < rank } else { ranks[result] <= rank }
  }

  var found: Size = 0
  for at, rank in ranks {
    if rank < ranks[found] { found = at }
  }

  found
}
