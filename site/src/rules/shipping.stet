// Decides which of an option's events share an update, when each update ships, and which event
// pays for it.
import ./packaging { Option }
import ./scenario { Event, Scenario }

// How one piece of work reaches users.
pub data Shipment {
  // This goes on counting past December 31.
  day: Int,
  days_held: Size,
  // The position, among the year's events, of the one that's charged for the update.
  payer: Size,
  is_payer: Bool,
  // How many events the update carries, including this one.
  events: Size,
}

// The first and last days on which a piece of work may ship.
data Window { ready: Int, due: Int } where ready <= due

// There's an item for each event. It's none if the event isn't work, or updates aren't shared.
pub fn plan(year: Scenario, option: Option) -> List<Shipment?> {
  if not year.shares_updates { return List.filled(year.events.size, none) }

  windows = year.events.map(event => window_of(year, option, event))
  days = shipping_days(windows)
  List.filled_by(year.events.size, at => shipment_at(at, year.events, windows, days))
}

fn window_of(year: Scenario, option: Option, event: Event) -> Window? {
  match event.what {
    :release => Window { ready: event.day, due: event.day }
    :fix(id) if option.source(id) == :bundled =>
      held_window(year, event, if event.is_critical { 0 } else { option.hold })
    :upgrade(changes) if not option.broken_by(changes, year).is_empty() =>
      held_window(year, event, 0)
    :upgrade(changes) if option.has_to_migrate(changes, year) => held_window(year, event, none)
    else => none
  }
}

// With no `hold`, the work may wait for the next release however far off that is.
fn held_window(year: Scenario, event: Event, hold: Int?) -> Window {
  ready = event.day + year.estimates.response + year.days_held_up(event.day)
  release = next_release(year, ready) else return Window { ready, due: ready }
  is_too_far = hold is some(most) and release - ready > most
  Window { ready, due: if is_too_far { ready } else { release } }
}

fn next_release(year: Scenario, from: Int) -> Int? {
  var first: Int? = none
  for event in year.events {
    if event.what is :release and event.day >= from { first = min(first else event.day, event.day) }
  }

  first
}

// Each piece of work leaves with the first update that it's ready for.
fn shipping_days(windows: [Window?]) -> List<Int?> {
  days = update_days(windows.filter_map(window => window))
  windows.map(window => {
    ready = try window?.ready
    days.first_where(day => day >= ready)
  })
}

fn update_days(take unshipped: List<Window>) -> List<Int> {
  var days = List<Int>()
  while unshipped.map(window => window.due).min() is some(day) {
    days.push(day)
    unshipped.retain(window => window.ready > day)
  }

  days
}

fn shipment_at(at: Size, events: [Event], windows: [Window?], days: [Int?]) -> Shipment? {
  (window, day) = (try windows[at], try days[at])
  payer = payer_for(at, events, days)
  Shipment {
    day,
    days_held: day - window.ready,
    payer,
    is_payer: payer == at,
    events: days.count(other => other == day),
  }
}

fn payer_for(at: Size, events: [Event], days: [Int?]) -> Size {
  var payer = at
  for other, day in days {
    if day == days[at] and pays_first(other, payer, events) { payer = other }
  }

  payer
}

// Events are listed in the order that they were added, which their ids needn't follow.
fn pays_first(one: Size, other: Size, events: [Event]) -> Bool {
  is_release = events[one].what is :release
  if is_release != (events[other].what is :release) { return is_release }
  (events[one].day, one) < (events[other].day, other)
}
