// Decides which of an option's events share an update, when each update ships, and which event
// pays for it.
import ./packaging { Option }
import ./prices
import ./scenario { Event, Scenario }
import ./timetable

// How one piece of work reaches users.
pub data Shipment {
  // This goes on counting past December 31.
  day: Int,
  days_held: Size,
  // The position, among the year's events, of the one that's charged for the update.
  payer: Size,
  is_payer: Bool,
  // How many events the update carries, including this one.
  events: Size,
}

// The first and last days on which a piece of work may ship.
data Window { ready: Int, due: Int } where ready <= due

// There's an item for each event. It's none if the event isn't work, or updates aren't shared.
pub fn plan(year: Scenario, option: Option) -> List<Shipment?> {
  claim timetable.is_kept(year, option, result)

  if not year.shares_updates { return List.filled(year.events.size, none) }

  windows = year.events.map(event => window_of(year, option, event))
  days = shipping_days(windows)
  shipments = List.filled_by(year.events.size, at => shipment_at(at, year.events, windows, days))
  prove every at in 0..days.size { shipments[at]?.day == days[at] }
  prove days == shipments.map(it => it?.day)
  prove every at, event in year.events {
    if shipments[at] is some(it) {
      timetable.misses_no_update(timetable.ready_day(year, event), it.day, shipments)
        and timetable.has_work_due(it.day, year, option, shipments)
        and timetable.is_the_payer(it.payer, it.day, year.events, shipments)
        and it.events == shipments.count(other => other?.day == it.day)
    }
  }

  shipments
}

fn window_of(year: Scenario, option: Option, event: Event) -> Window? {
  claim (result is not none) == prices.is_rebuilt(year, option, event)
  claim if result is some(it) {
    it.ready == timetable.ready_day(year, event)
      and it.due == timetable.due_day(year, option, event)
  }

  match event.what {
    :release => Window { ready: event.day, due: event.day }
    :fix(id) if option.source(id) == :bundled =>
      held_window(year, event, if event.is_critical { 0 } else { option.hold })
    :upgrade(changes) if not option.broken_by(changes, year).is_empty() =>
      held_window(year, event, 0)
    :upgrade(changes) if option.has_to_migrate(changes, year) => held_window(year, event, none)
    else => none
  }
}

// With no `hold`, the work may wait for the next release however far off that is.
fn held_window(year: Scenario, event: Event, hold: Int?) -> Window {
  ready = event.day + year.estimates.response + year.days_held_up(event.day)
  release = year.next_release(ready) else return Window { ready, due: ready }
  is_too_far = hold is some(most) and release - ready > most
  Window { ready, due: if is_too_far { ready } else { release } }
}

// Each piece of work leaves with the first update that it's ready for.
fn shipping_days(windows: [Window?]) -> List<Int?> {
  claim result.size == windows.size
  claim every at, window in windows { (result[at] is none) == (window is none) }
  claim every at, window in windows {
    if window is some(it) and result[at] is some(day) {
      it.ready <= day <= it.due
        and (every other in result { not (other is some(sooner) and it.ready <= sooner < day) })
        and any other, cause in windows { result[other] == day and cause?.due == day }
    }
  }

  days = update_days(windows.filter_map(window => window))
  windows.map(window => {
    ready = try window?.ready
    days.first_where(day => day >= ready)
  })
}

fn update_days(work: [Window]) -> List<Int> {
  claim are_forced(result, work)
  claim every window in work {
    any day in result { window.ready <= day <= window.due }
  }

  var days = List<Int>(), unshipped: List<Window> = copy work
  while unshipped.map(window => window.due).min() is some(day) {
    invariant every window in unshipped {
      work.has(window) and every past in days { past < window.ready }
    }

    invariant every window in work {
      unshipped.has(window) or any past in days { window.ready <= past <= window.due }
    }

    days.push(day)
    unshipped.retain(window => window.ready > day)
  }

  days
}

// On each of these days, something is due that wasn't ready on any of those before it.
spec fn are_forced(days: [Int], work: [Window]) -> Bool {
  every at, day in days {
    any window in work {
      window.due == day and every earlier in 0..at { days[earlier] < window.ready }
    }
  }
}

fn shipment_at(at: Size, events: [Event], windows: [Window?], days: [Int?]) -> Shipment? {
  proved require at < days.size and days.size == events.size

  (window, day) = (try windows[at], try days[at])
  payer = payer_for(at, events, days)
  Shipment {
    day,
    days_held: day - window.ready,
    payer,
    is_payer: payer == at,
    events: days.count(other => other == day),
  }
}

fn payer_for(at: Size, events: [Event], days: [Int?]) -> Size {
  proved require at < days.size and days.size == events.size
  claim result < days.size and days[result] == days[at]
  claim every other, day in days { day != days[at] or not pays_first(other, result, events) }

  var payer = at
  for other, day in days {
    if day == days[at] and pays_first(other, payer, events) { payer = other }
  }

  payer
}

// Events are listed in the order that they were added, which their ids needn't follow.
fn pays_first(one: Size, other: Size, events: [Event]) -> Bool {
  is_release = events[one].what is :release
  if is_release != (events[other].what is :release) { return is_release }
  (events[one].day, one) < (events[other].day, other)
}
