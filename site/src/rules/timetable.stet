// When shared work should ship and which event should pay, as the page's chapter on the method
// tells it. Only claims use this. shipping.stet is proved to agree with it, so keep the two apart.
import ./packaging { Option }
import ./prices
import ./scenario { Event, Scenario }
import ./shipping { Shipment }

pub spec fn ready_day(year: Scenario, event: Event) -> Int {
  if event.what is :release { return event.day }
  event.day + year.estimates.response + year.days_held_up(event.day)
}

// next_release has claims of its own, which leave it only one answer.
pub spec fn due_day(year: Scenario, option: Option, event: Event) -> Int {
  ready = ready_day(year, event)
  release = year.next_release(ready) else return ready
  is_held = match event.what {
    :fix(_) => not event.is_critical and release <= ready + option.hold
    :upgrade(_) => not prices.is_urgent(year, option, event)
    :release | :away(_) => false
  }

  if is_held { release } else { ready }
}

// `plan` has an item for each of the year's events.
pub spec fn is_kept(year: Scenario, option: Option, plan: [Shipment?]) -> Bool {
  plan.size == year.events.size and every at, event in year.events {
    (plan[at] is not none) == (year.shares_updates and prices.is_rebuilt(year, option, event))
      and if plan[at] is some(it) {
        ready_day(year, event) + it.days_held == it.day
          and it.day <= due_day(year, option, event)
          and misses_no_update(ready_day(year, event), it.day, plan)
          and has_work_due(it.day, year, option, plan)
          and is_the_payer(it.payer, it.day, year.events, plan)
          and it.is_payer == (it.payer == at)
          and it.events == plan.count(other => other?.day == it.day)
      }
  }
}

pub spec fn misses_no_update(ready: Int, day: Int, plan: [Shipment?]) -> Bool {
  every other in plan { not (other is some(it) and ready <= it.day < day) }
}

pub spec fn has_work_due(day: Int, year: Scenario, option: Option, plan: [Shipment?]) -> Bool {
  any at, event in year.events { plan[at]?.day == day and due_day(year, option, event) == day }
}

pub spec fn is_the_payer(payer: Int, day: Int, events: [Event], plan: [Shipment?]) -> Bool {
  0 <= payer < plan.size and plan[payer]?.day == day and every at, event in events {
    if plan[at]?.day == day {
      if (event.what is :release) != (events[payer].what is :release) {
        events[payer].what is :release
      } else {
        events[payer].day < event.day or (events[payer].day == event.day and payer <= at)
      }
    }
  }
}
