// Why two runs of the year tell what every hold costs. An update ships on each day that any work is
// due, and a longer hold only takes days off that list, starting from each release and going back.
part of holds

spec fn has_update(plan: [Shipment?], day: Int) -> Bool {
  any it in plan { it?.day == day }
}

spec fn is_plan_for(plan: [Shipment?], year: Scenario, option: Option, hold: Hold) -> Bool {
  timetable.is_kept(year, Option { ..option, hold }, plan)
}

spec fn is_in_reach(year: Scenario, day: Int, hold: Hold) -> Bool {
  year.next_release(day) is some(release) and release - day <= hold
}

proof fn a_release_has_an_update(year: Scenario, option: Option, plan: [Shipment?], from: Int) {
  require year.shares_updates and timetable.is_kept(year, option, plan)
  claim if year.next_release(from) is some(day) { has_update(plan, day) }
}

// A hold spares an update only by reaching from its day to a release, and any hold that reaches
// will do.
proof fn an_update_stays(
  year: Scenario,
  option: Option,
  hold: Hold,
  other_hold: Hold,
  plan: [Shipment?],
  other: [Shipment?],
  day: Int,
) {
  require is_plan_for(plan, year, option, hold) and is_plan_for(other, year, option, other_hold)
  require has_update(plan, day)
  require is_in_reach(year, day, hold) or not is_in_reach(year, day, other_hold)
  claim has_update(other, day)

  spec (one, another) = (Option { ..option, hold }, Option { ..option, hold: other_hold })
  prove timetable.has_work_due(day, year, one, plan)
  spec due = range_list(0, plan.size)
    .first_where(at => plan[at]?.day == day and due_day(year, one, year.events[at]) == day)
  if due is some(cause) {
    spec event = year.events[cause]
    prove prices.is_rebuilt(year, another, event) == prices.is_rebuilt(year, one, event)
    prove due_day(year, another, event) == day or year.next_release(ready_day(year, event)) == day
    a_release_has_an_update(year, another, other, ready_day(year, event))
  }
}

spec fn are_plans_for(
  unheld: [Shipment?],
  held: [Shipment?],
  plan: [Shipment?],
  year: Scenario,
  option: Option,
  hold: Hold,
) -> Bool {
  is_plan_for(unheld, year, option, 0)
    and is_plan_for(held, year, option, max_hold)
    and is_plan_for(plan, year, option, hold)
}

proof fn work_ships_on_one_of_two_days(
  year: Scenario,
  option: Option,
  hold: Hold,
  unheld: [Shipment?],
  held: [Shipment?],
  plan: [Shipment?],
  at: Int,
) {
  require are_plans_for(unheld, held, plan, year, option, hold) and 0 <= at < plan.size
  claim (plan[at] is none) == (unheld[at] is none) and (plan[at] is none) == (held[at] is none)
  claim if unheld[at] is some(early) and held[at] is some(late) and plan[at] is some(it) {
    it.day == (if is_in_reach(year, early.day, hold) { late.day } else { early.day })
      and (late.day == early.day or year.next_release(early.day) is not none)
      and has_update(plan, early.day) == (it.day == early.day)
  }

  if unheld[at] is some(early) and held[at] is some(late) and plan[at] is some(it) {
    // It ships no sooner than with no hold, and no later than with the longest.
    an_update_stays(year, option, hold, 0, plan, unheld, it.day)
    an_update_stays(year, option, max_hold, hold, held, plan, late.day)
    prove early.day <= it.day <= late.day

    if is_in_reach(year, early.day, hold) {
      a_release_has_an_update(year, Option { ..option, hold }, plan, early.day)
      prove is_in_reach(year, it.day, hold)
      an_update_stays(year, option, hold, max_hold, plan, held, it.day)
      prove it.day == late.day
    } else {
      an_update_stays(year, option, 0, hold, unheld, plan, early.day)
      prove it.day == early.day
    }

    if year.next_release(early.day) is none {
      an_update_stays(year, option, 0, max_hold, unheld, held, early.day)
    }
  }
}

// Whether this pays for an update before `end`, on a day when the other plan has none.
spec fn is_spared(shipment: Shipment?, other: [Shipment?], end: Int) -> Bool {
  shipment is some(it) and it.is_payer and it.day < end and not has_update(other, it.day)
}

spec fn spared_before(plan: [Shipment?], other: [Shipment?], end: Int) -> Int {
  plan.count(it => is_spared(it, other, end))
}

proof fn a_day_has_one_payer(
  year: Scenario,
  option: Option,
  plan: [Shipment?],
  other: [Shipment?],
  day: Int,
) {
  require timetable.is_kept(year, option, plan)
  claim updates_before(plan, day + 1) == updates_before(plan, day) + Int(has_update(plan, day))
  claim spared_before(plan, other, day + 1)
    == spared_before(plan, other, day) + Int(has_update(plan, day) and not has_update(other, day))

  if plan.find_where(it => it?.day == day) is some(at) and plan[at] is some(found) {
    count_differs_at(plan, found.payer, it => pays_before(it, day + 1), it => pays_before(it, day))
    count_differs_at(
      plan,
      found.payer,
      it => is_spared(it, other, day + 1),
      it => is_spared(it, other, day),
    )
  }
}

proof fn updates_are_only_spared(
  year: Scenario,
  option: Option,
  hold: Hold,
  unheld: [Shipment?],
  plan: [Shipment?],
  end: Int,
) {
  require is_plan_for(unheld, year, option, 0) and is_plan_for(plan, year, option, hold)
  require end >= 0
  decreases end
  claim updates_before(unheld, end) - updates_before(plan, end) == spared_before(unheld, plan, end)

  if end == 0 { return }

  spec day = end - 1
  updates_are_only_spared(year, option, hold, unheld, plan, day)
  a_day_has_one_payer(year, Option { ..option, hold: 0 }, unheld, plan, day)
  a_day_has_one_payer(year, Option { ..option, hold }, plan, plan, day)
  if has_update(plan, day) { an_update_stays(year, option, hold, 0, plan, unheld, day) }
}

spec fn are_runs_for(
  unheld: [Line],
  held: [Line],
  lines: [Line],
  year: Scenario,
  option: Option,
  hold: Hold,
) -> Bool {
  is_the_year(unheld, year, Option { ..option, hold: 0 })
    and is_the_year(held, year, Option { ..option, hold: max_hold })
    and is_the_year(lines, year, Option { ..option, hold })
}

spec fn waited(line: Line, year: Scenario, option: Option, hold: Hold) -> Int {
  priced(line, year, Option { ..option, hold }, :waiting)
}

spec fn Effect.is_between(self, year: Scenario, option: Option, unheld: Line, held: Line) -> Bool {
  @unheld_wait == waited(unheld, year, option, 0)
    and @held_wait == waited(held, year, option, max_hold)
    and @is_timed_by(year, unheld, held)
}

spec fn Effect.is_timed_by(self, year: Scenario, unheld: Line, held: Line) -> Bool {
  if unheld.shipment is some(it) and held.shipment?.day != it.day {
    year.next_release(it.day) == it.day + @least_hold and @spares_update == it.is_payer
  } else {
    @least_hold == 0 and not @spares_update
  }
}

proof fn an_effect_foretells_its_line(
  year: Scenario,
  option: Option,
  hold: Hold,
  unheld: [Line],
  held: [Line],
  lines: [Line],
  effect: Effect,
  at: Int,
) {
  require are_runs_for(unheld, held, lines, year, option, hold) and 0 <= at < lines.size
  require effect.is_between(year, option, unheld[at], held[at])
  claim effect.wait(hold) == waited(lines[at], year, option, hold)
  claim effect.spares(hold) == is_spared(unheld[at].shipment, plan_of(lines), Int.max_value() + 1)
  claim (lines[at].shipment is none) == (unheld[at].shipment is none)

  work_ships_on_one_of_two_days(
    year,
    option,
    hold,
    plan_of(unheld),
    plan_of(held),
    plan_of(lines),
    at,
  )
  prove plan_of(unheld)[at] == unheld[at].shipment and plan_of(held)[at] == held[at].shipment
  prove plan_of(lines)[at] == lines[at].shipment
  if lines[at].shipment?.day != held[at].shipment?.day {
    prove lines[at].shipment?.days_held == unheld[at].shipment?.days_held
    prove waited(lines[at], year, option, hold) == effect.unheld_wait
  }
}

proof fn spared_updates_add_up(
  effects: [Effect],
  hold: Hold,
  unheld: [Shipment?],
  plan: [Shipment?],
  end: Int,
) {
  require effects.size == unheld.size
  require every at, it in effects { it.spares(hold) == is_spared(unheld[at], plan, end) }
  claim effects.count(it => it.spares(hold)) == spared_before(unheld, plan, end)

  if effects.size > 0 {
    spec last = effects.size - 1
    spared_updates_add_up(effects[..last], hold, unheld[..last], plan, end)
  }
}

proof fn effects_foretell_the_year(
  year: Scenario,
  option: Option,
  hold: Hold,
  unheld: [Line],
  held: [Line],
  lines: [Line],
  effects: [Effect],
  measure: Measure,
) {
  spec hasty = Option { ..option, hold: 0 }

  require are_runs_for(unheld, held, lines, year, option, hold) and effects.size == unheld.size
  require every at, it in effects { it.is_between(year, option, unheld[at], held[at]) }

  claim effects.size == lines.size
  claim every at, it in effects { it.wait(hold) == waited(lines[at], year, option, hold) }
  claim cost(lines, year, Option { ..option, hold }, measure)
    == if measure == :waiting {
      effects.sum(it => it.wait(hold))
    } else {
      cost(unheld, year, hasty, measure)
        - effects.count(it => it.spares(hold)) * prices.update_price(year, option, measure)
    }

  spec end = Int.max_value() + 1
  prove every at, it in effects {
    it.wait(hold) == waited(lines[at], year, option, hold)
      and it.spares(hold) == is_spared(plan_of(unheld)[at], plan_of(lines), end)
      and (lines[at].shipment is none) == (unheld[at].shipment is none)
  } by {
    an_effect_foretells_its_line(year, option, hold, unheld, held, lines, it, at)
  }

  // The waits add up line by line. The other costs differ only by the updates that are spared.
  if measure != :waiting {
    spared_updates_add_up(effects, hold, plan_of(unheld), plan_of(lines), end)
    updates_are_only_spared(year, option, hold, plan_of(unheld), plan_of(lines), end)
    fewer_updates_cost_less(year, hasty, hold, unheld, lines, measure)
  }
}

spec fn Outlook.cost_at(self, hold: Hold, measure: Measure) -> Int {
  if measure == :waiting { return @effects.sum(it => it.wait(hold)) }
  @unheld_costs.get(measure) - @effects.count(it => it.spares(hold)) * @update_costs.get(measure)
}

spec fn is_within(tenths: Int, limit: Limit) -> Bool {
  not limit.is_on or tenths <= limit.most * 10
}

spec fn Outlook.is_allowed_at(self, wanted: Requirements, hold: Hold) -> Bool {
  @can_be_allowed
    and is_within(@cost_at(hold, :labor), wanted.labor_hours)
    and every it in @effects { is_within(it.wait(hold), wanted.wait_days) }
}

spec fn is_allowed(lines: [Line], given: Study, option: Option, hold: Hold) -> Bool {
  (year, wanted) = (given.scenario, given.requirements)
  requirements.are_met(wanted, year, option, [])
    and is_within(cost(lines, year, Option { ..option, hold }, :labor), wanted.labor_hours)
    and every line in lines {
      is_within(waited(line, year, option, hold), wanted.wait_days)
    }
}

spec fn Outlook.foretells(self, lines: [Line], given: Study, option: Option, hold: Hold) -> Bool {
  @is_allowed_at(given.requirements, hold) == is_allowed(lines, given, option, hold)
    and every measure: Measure {
      @cost_at(hold, measure) == cost(lines, given.scenario, Option { ..option, hold }, measure)
    }
}

spec fn Outlook.is_exact(self, given: Study, option: Option, hold: Hold) -> Bool {
  every lines: List<Line> {
    if is_the_year(lines, given.scenario, Option { ..option, hold }) {
      @foretells(lines, given, option, hold)
    }
  }
}

proof fn an_outlook_is_exact(
  given: Study,
  option: Option,
  hold: Hold,
  unheld: [Line],
  held: [Line],
  outlook: Outlook,
) {
  spec year = given.scenario

  require is_the_year(unheld, year, Option { ..option, hold: 0 })
  require is_the_year(held, year, Option { ..option, hold: max_hold })
  require outlook.effects.size == unheld.size
  require every at, it in outlook.effects { it.is_between(year, option, unheld[at], held[at]) }
  require outlook.can_be_allowed == requirements.are_met(given.requirements, year, option, [])
  require every measure: Measure {
    outlook.unheld_costs.get(measure) == cost(unheld, year, Option { ..option, hold: 0 }, measure)
      and outlook.update_costs.get(measure) == prices.update_price(year, option, measure)
  }

  claim outlook.is_exact(given, option, hold)

  prove every lines: List<Line> {
    if is_the_year(lines, year, Option { ..option, hold }) {
      outlook.foretells(lines, given, option, hold)
    }
  } by {
    prove every measure: Measure {
      outlook.cost_at(hold, measure) == cost(lines, year, Option { ..option, hold }, measure)
    } by {
      effects_foretell_the_year(year, option, hold, unheld, held, lines, outlook.effects, measure)
    }

    effects_foretell_the_year(year, option, hold, unheld, held, lines, outlook.effects, :waiting)
  }
}

// All that the search needs to know of what the page would show with this hold.
pub spec fn is_run_with(run: Outcome, given: Study, option: Option, hold: Hold) -> Bool {
  is_the_year(run.lines, given.scenario, Option { ..option, hold })
    and run.is_eligible() == is_allowed(run.lines, given, option, hold)
    and every measure: Measure {
      run.costs.get(measure) == cost(run.lines, given.scenario, Option { ..option, hold }, measure)
    }
}

pub proof fn an_assessment_is_a_run(given: Study, option: Option, hold: Hold) {
  spec tried = Option { ..option, hold }
  claim if given.assess(tried) returns run { is_run_with(run, given, option, hold) }

  if given.assess(tried) returns run {
    spec year = given.scenario
    prove is_the_year(run.lines, year, tried)
    prove every measure: Measure {
      run.costs.get(measure) == cost(run.lines, year, tried, measure)
    } by {
      prove run.costs.get(measure) == run.lines.sum(line => line.amount(measure))
      prove every line in run.lines { line.amount(measure) == priced(line, year, tried, measure) }
      sum_same(run.lines, line => line.amount(measure), line => priced(line, year, tried, measure))
    }

    prove every line in run.lines { line.amount(:waiting) == waited(line, year, option, hold) }
    prove run.lines.sum(line => line.amount(:labor)) == cost(run.lines, year, tried, :labor)
    prove tried.package_size(year) == option.package_size(year)
  }
}
