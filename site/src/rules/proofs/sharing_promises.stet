// Why sharing and longer holds never cost more. Shipping as late as is allowed takes the fewest
// updates that any plan could.
part of sharing_promises

pub spec fn pays_before(shipment: Shipment?, end: Int) -> Bool {
  shipment is some(it) and it.is_payer and it.day < end
}

pub spec fn updates_before(plan: [Shipment?], end: Int) -> Int {
  plan.count(it => pays_before(it, end))
}

proof fn later_dues_take_no_more_updates(
  year: Scenario,
  patient: Option,
  hasty: Option,
  few: [Shipment?],
  many: [Shipment?],
  end: Int,
) {
  require timetable.is_kept(year, patient, few) and timetable.is_kept(year, hasty, many)
  require every event in year.events {
    due_day(year, hasty, event) <= due_day(year, patient, event)
  }

  require every at, it in few { (it is none) == (many[at] is none) }
  require end >= 0
  decreases end
  claim updates_before(few, end) <= updates_before(many, end)

  if end == 0 { return }

  spec day = end - 1
  spec due = range_list(0, few.size)
    .first_where(at => few[at]?.day == day and due_day(year, patient, year.events[at]) == day)
  if due is some(cause) {
    // From when this work was ready until it was due, one plan has just this update, and the other
    // needs at least one.
    spec ready = ready_day(year, year.events[cause])
    later_dues_take_no_more_updates(year, patient, hasty, few, many, ready)
    just_one_update(year, patient, few, cause, ready, end)
    at_least_one_update(year, hasty, many, cause, ready, end)
  } else {
    later_dues_take_no_more_updates(year, patient, hasty, few, many, day)
    prove not timetable.has_work_due(day, year, patient, few)
    updates_accrue(many, day, end)
  }
}

proof fn just_one_update(
  year: Scenario,
  option: Option,
  plan: [Shipment?],
  at: Int,
  ready: Int,
  end: Int,
) {
  require timetable.is_kept(year, option, plan) and 0 <= at < plan.size
  require ready == ready_day(year, year.events[at]) and plan[at]?.day == end - 1
  claim updates_before(plan, end) <= updates_before(plan, ready) + 1

  if plan[at] is some(shipment) {
    count_differs_at(plan, shipment.payer, it => pays_before(it, end), it => pays_before(it, ready))
  }
}

proof fn at_least_one_update(
  year: Scenario,
  option: Option,
  plan: [Shipment?],
  at: Int,
  ready: Int,
  end: Int,
) {
  require timetable.is_kept(year, option, plan) and 0 <= at < plan.size
  require plan[at] is some(it) and ready <= it.day < end
  claim updates_before(plan, end) > updates_before(plan, ready)

  if plan[at] is some(shipment) {
    prove pays_before(plan[shipment.payer], end) and not pays_before(plan[shipment.payer], ready)
  }
}

proof fn updates_accrue(plan: [Shipment?], from: Int, to: Int) {
  require from <= to
  claim updates_before(plan, from) <= updates_before(plan, to)

  if plan.size > 0 { updates_accrue(plan[..plan.size - 1], from, to) }
}

spec fn paid(shipment: Shipment?, each: Int) -> Int {
  if shipment is some(it) and it.is_payer { each } else { 0 }
}

proof fn only_the_update_moves(
  year: Scenario,
  option: Option,
  hold: Hold,
  event: Event,
  after: Shipment?,
  before: Shipment?,
  measure: Measure,
) {
  require measure != :waiting and (after is none) == (before is none)
  require before is none or prices.is_rebuilt(year, option, event)

  spec each = prices.update_price(year, option, measure)
  claim price(year, Option { ..option, hold }, event, after, measure) - paid(after, each)
    == price(year, option, event, before, measure) - paid(before, each)
}

pub proof fn fewer_updates_cost_less(
  year: Scenario,
  option: Option,
  hold: Hold,
  before: [Line],
  after: [Line],
  measure: Measure,
) {
  require after.size == before.size and measure != :waiting
  require every at, line in before {
    after[at].event == line.event
      and (after[at].shipment is none) == (line.shipment is none)
      and (line.shipment is none or prices.is_rebuilt(year, option, line.event))
  }

  spec end = Int.max_value() + 1
  claim cost(before, year, option, measure) - cost(after, year, Option { ..option, hold }, measure)
    == prices.update_price(year, option, measure)
      * (updates_before(plan_of(before), end) - updates_before(plan_of(after), end))

  if before.size > 0 {
    spec last = before.size - 1
    fewer_updates_cost_less(year, option, hold, before[..last], after[..last], measure)
    only_the_update_moves(
      year,
      option,
      hold,
      before[last].event,
      after[last].shipment,
      before[last].shipment,
      measure,
    )
    prove plan_of(after) == plan_of(after[..last]) + [after[last].shipment]
    prove plan_of(before) == plan_of(before[..last]) + [before[last].shipment]
  }
}

proof fn no_line_costs_more(
  year: Scenario,
  option: Option,
  before: [Line],
  after: [Line],
  measure: Measure,
) {
  require after.size == before.size and measure != :waiting
  require every at, line in before { after[at].event == line.event and line.shipment is none }

  spec shared = Scenario { ..year, shares_updates: true }
  claim cost(after, shared, option, measure) <= cost(before, year, option, measure)

  if before.size > 0 {
    spec last = before.size - 1
    no_line_costs_more(year, option, before[..last], after[..last], measure)
    prove priced(after[last], shared, option, measure)
      <= priced(before[last], year, option, measure)
  }
}
