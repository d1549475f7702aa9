// What sharing must never do to her or her users, proved for every year and every option.
import ./ledger { Line }
import ./measures { Measure }
import ./packaging { Hold, Option }
import ./prices { price }
import ./scenario { Event, Scenario }
import ./shipping { Shipment }
import ./study { Study }
import ./timetable { due_day, ready_day }

part proofs/sharing_promises

// The other promises are about any lines that keep the timetable, and what those are priced at.
// This one says that the page's lines and costs are such.
pub proof fn these_cover_every_outcome(given: Study, measure: Measure) {
  claim every it in given.outcomes() {
    is_the_year(it.lines, given.scenario, it.option)
      and it.costs.get(measure) == cost(it.lines, given.scenario, it.option, measure)
  }
}

pub spec fn is_the_year(lines: [Line], year: Scenario, option: Option) -> Bool {
  timetable.is_kept(year, option, plan_of(lines))
    and every at, line in lines { line.event == year.events[at] }
}

pub spec fn plan_of(lines: [Line]) -> [Shipment?] { lines.map(line => line.shipment) }

pub spec fn priced(line: Line, year: Scenario, option: Option, measure: Measure) -> Int {
  price(year, option, line.event, line.shipment, measure)
}

pub spec fn cost(lines: [Line], year: Scenario, option: Option, measure: Measure) -> Int {
  lines.sum(line => priced(line, year, option, measure))
}

// No work is dropped, rushed or late, and no update is free or charged twice.
pub proof fn work_ships_once_and_in_time(year: Scenario, option: Option, lines: [Line], at: Size) {
  require year.shares_updates and is_the_year(lines, year, option)
  require at < year.events.size and prices.is_rebuilt(year, option, year.events[at])
  claim lines[at].shipment is some(it)
    and ready_day(year, year.events[at]) <= it.day <= due_day(year, option, year.events[at])
    and lines[it.payer].shipment?.day == it.day
    and every other, line in lines {
      if line.shipment?.day == it.day {
        (priced(line, year, option, :rebuilds) > 0) == (other == it.payer)
      }
    }

  prove every other, line in lines { plan_of(lines)[other] == line.shipment }
}

pub proof fn sharing_never_costs_more(
  year: Scenario,
  option: Option,
  before: [Line],
  after: [Line],
  measure: Measure,
) {
  spec shared = Scenario { ..year, shares_updates: true }

  require not year.shares_updates and measure != :waiting
  require is_the_year(before, year, option) and is_the_year(after, shared, option)

  claim cost(after, shared, option, measure) <= cost(before, year, option, measure)

  proof no_line_costs_more(year, option, before, after, measure)
}

pub proof fn a_longer_hold_never_costs_more(
  year: Scenario,
  option: Option,
  hold: Hold,
  before: [Line],
  after: [Line],
  measure: Measure,
) {
  spec patient = Option { ..option, hold }

  require hold >= option.hold and measure != :waiting
  require is_the_year(before, year, option) and is_the_year(after, year, patient)

  claim cost(after, year, patient, measure) <= cost(before, year, option, measure)

  // There are no more updates than there were.
  prove every event in year.events {
    due_day(year, option, event) <= due_day(year, patient, event)
      and prices.is_rebuilt(year, option, event) == prices.is_rebuilt(year, patient, event)
  }

  proof later_dues_take_no_more_updates(
    year,
    patient,
    option,
    plan_of(after),
    plan_of(before),
    Int.max_value() + 1,
  )

  // And the lines differ only in which of them pay for one.
  prove every at, line in before {
    plan_of(before)[at] == line.shipment and plan_of(after)[at] == after[at].shipment
  }

  proof fewer_updates_cost_less(year, option, hold, before, after, measure)
}

pub proof fn only_a_hold_changes_a_wait(
  year: Scenario,
  option: Option,
  before: [Line],
  after: [Line],
  at: Size,
) {
  spec shared = Scenario { ..year, shares_updates: true }

  require not year.shares_updates and at < year.events.size
  require is_the_year(before, year, option) and is_the_year(after, shared, option)
  require option.hold == 0 or year.events[at].is_critical or year.events[at].what is not :fix(_)

  claim priced(after[at], shared, option, :waiting) == priced(before[at], year, option, :waiting)
}
