// What every option has to face: the application, its libraries and the year.
import fields
import json { Json }
import ./calendar { Day }

part proofs/scenario

pub const max_libraries = 12
pub const max_events = 120
pub const max_name_length = 40

pub type Name = Text
  where not it.is_blank() and it.char_count() <= max_name_length,
    "Give it a name of up to 40 letters."

pub type Tenths = Decimal(1)
pub type Hours = Tenths where 0 <= it.units <= 9990, "Enter 0 to 999 hours."
pub type Megabytes = Int where 1 <= it <= 9999, "Enter 1 to 9,999 MB."
pub type Days = Int where 0 <= it <= 365, "Enter 0 to 365 days."
pub type Stretch = Int where 1 <= it <= 90, "Enter 1 to 90 days."

// Whether the operating system has a library.
pub table Stock | label: Str {
  preinstalled  | "Preinstalled"
  fetched       | "Fetched on demand"
  missing       | "Not available"
}

pub data Library {
  key id: Int,
  name: Name,
  size: Megabytes,
  // The work of adapting the application when an upgrade changes the system's copy.
  porting: Hours,
  stock: Stock,
  is_in_runtime: Bool,
}

pub Library is fields.Fields

// `changed` has the ids of the libraries whose system copies stop working with the application.
pub data Upgrade { changed: List<Int>, renews_runtime: Bool }

pub type Happening = release | fix(library: Int) | upgrade(Upgrade) | away(days: Stretch)

pub table Kind | label: Str       | plural: Str {
  release      | "Release"        | "Releases"
  fix          | "Urgent fix"     | "Urgent fixes"
  upgrade      | "System upgrade" | "System upgrades"
  away         | "Time away"      | "Time away"
}

pub fn Happening.kind(self) -> Kind {
  match self {
    :release => :release
    :fix(_) => :fix
    :upgrade(_) => :upgrade
    :away(_) => :away
  }
}

// A critical fix is never held for a release. The mark means nothing on any other event.
pub data Event { key id: Int, day: Day, what: Happening, is_critical: Bool = false }

pub data Estimates {
  app_size: Megabytes,
  runtime_size: Megabytes,
  // How many days at her desk the maintainer needs to get an urgent rebuild ready.
  response: Stretch,
  system_delay: Days,
  runtime_delay: Days,
  // Bringing one bundled library up to date for a release.
  refreshing: Hours,
  // Taking an urgent fix into a bundled library.
  patching: Hours,
  // Trying the application on an upgraded system.
  checking: Hours,
  // Moving to a new version of the shared runtime.
  migrating: Hours,
}

pub data Scenario {
  libraries: List<Library>,
  events: List<Event>,
  estimates: Estimates,
  // Whether one update can carry several events.
  shares_updates: Bool = false,
}

pub Scenario is Json

pub fn Scenario.library(self, id: Int) -> edit Library { @libraries[@position_of(id)] }

pub fn Scenario.has_library(self, id: Int) -> Bool { @libraries.any(library => library.id == id) }

pub fn Scenario.has_critical_fix(self) -> Bool {
  @events.any(event => event.what is :fix(_) and event.is_critical)
}

// The number in a library's balloon.
pub fn Scenario.part_number(self, id: Int) -> Int { @position_of(id) + 1 }

fn Scenario.position_of(self, id: Int) -> Size {
  @libraries.find_where(library => library.id == id) else panic("no library has this id")
}

pub fn Scenario.add_event(edit self, day: Day, what: Happening, is_critical: Bool = false) {
  @events.push(Event { id: unused_id(@events.map(event => event.id)), day, what, is_critical })
}

// What she meant to edit has been changed or removed since she saw it.
pub data OutOfDate {}

// Ids are used again, so these two know an event by all that she saw of it.
pub fn Scenario.change_event(edit self, seen: Event, day: Day, what: Happening, is_critical: Bool) {
  claim fails == not (old @events).has(seen)
  claim if succeeds { @events.has(Event { id: seen.id, day, what, is_critical }) }
  claim @events.size == old @events.size
  claim every i, event in old @events { event == seen or @events[i] == event }

  position = @events.find(seen) else fail OutOfDate {}
  @events[position] = Event { id: seen.id, day, what, is_critical }
}

pub fn Scenario.remove_event(edit self, seen: Event) {
  claim fails == not (old @events).has(seen)
  claim @events == (old @events).filter(event => event != seen)

  if not @events.has(seen) { fail OutOfDate {} }
  @events.retain(event => event != seen)
}

pub fn Scenario.add_library(edit self) {
  id = unused_id(@libraries.map(library => library.id))
  @libraries.push(Library {
    id,
    name: "Library {id}",
    size: 5,
    porting: 2.0,
    stock: :fetched,
    is_in_runtime: false,
  })
}

// Its fixes go with it, and no upgrade changes it any more.
pub fn Scenario.remove_library(edit self, id: Int) {
  claim every event in @events {
    event.what != :fix(id) and not (event.what is :upgrade(it) and it.changed.has(id))
  }

  // She loses nothing that isn't about this library.
  claim every library in old @libraries { library.id == id or @libraries.has(library) }
  claim every event in old @events {
    event.what == :fix(id) or any kept in @events { kept.is_same_but_for(event, id) }
  }

  @libraries.retain(library => library.id != id)
  @events.retain(event => event.what != :fix(id))
  for edit event in @events {
    if edit event.what is :upgrade(upgrade) { upgrade.changed.retain(other => other != id) }
  }
}

spec fn Event.is_same_but_for(self, before: Event, library: Int) -> Bool {
  (:upgrade(now), :upgrade(then)) = (@what, before.what) else return self == before
  @day == before.day and now.renews_runtime == then.renews_runtime and every other: Int {
    other == library or now.changed.has(other) == then.changed.has(other)
  }
}

fn unused_id(ids: [Int]) -> Int {
  claim not ids.has(result)

  // An opened file may have the largest id that's allowed, and then the search starts over.
  var id: Int = u32.of((ids.max() else 0) + 1) else 1
  while ids.has(id) { id += 1 }
  id
}

pub fn Scenario.is_sound(self) -> Bool {
  known = @libraries.map(library => library.id)
  1 <= known.size <= max_libraries
    and @events.size <= max_events
    and are_ids(known)
    and are_ids(@events.map(event => event.id))
    and @events.all(event => event.what.libraries().all(id => known.has(id)))
}

fn are_ids(ids: [Int]) -> Bool {
  Set.of(ids).size == ids.size and ids.all(id => u32.of(id) is not none)
}

fn Happening.libraries(self) -> List<Int> {
  match self {
    :fix(library) => [library]
    :upgrade(upgrade) => upgrade.changed
    :release | :away(_) => []
  }
}

// The day of the first release that's on or after `from`.
pub fn Scenario.next_release(self, from: Int) -> Day? {
  claim if result is some(day) {
    day >= from and any event in @events { event.what is :release and event.day == day }
  }

  claim every event in @events {
    if event.what is :release and event.day >= from { result is some(day) and day <= event.day }
  }

  var first: Day? = none
  for event in @events {
    if event.what is :release and event.day >= from { first = min(first else event.day, event.day) }
  }

  first
}

// The day that she leaves and the day that she's back, for each time away. They may overlap.
fn Scenario.absences(self) -> List<(Int, Int)> {
  claim every later in 0..result.size {
    every earlier in 0..later { result[earlier].0 <= result[later].0 }
  }

  claim every it in result {
    any event in @events {
      event.what is :away(days) and it.0 == event.day and it.1 == event.day + days
    }
  }

  claim every event in @events {
    if event.what is :away(days) {
      any it in result { it.0 == event.day and it.1 == event.day + days }
    }
  }

  var found = List<(Int, Int)>()
  for event in @events {
    if event.what is :away(days) { found.push((event.day, event.day + days)) }
  }

  found.sorted_by(absence => absence.0)
}

spec fn Scenario.is_day_off(self, day: Int) -> Bool {
  any event in @events { event.what is :away(days) and 0 <= day - event.day < days }
}

// Counts the days off that hold up urgent work which arrives on `start`.
pub fn Scenario.days_held_up(self, start: Day) -> Int {
  // The work ends on a day at her desk, and the days off before then are all counted, once each.
  spec end = start + @estimates.response + result
  claim result == range_list(start, end).count(day => @is_day_off(day))
  claim not @is_day_off(end - 1)

  // So no work is ready later than the next year.
  claim 0 <= result and end < 2 * calendar.days_in_year

  // `away` counts the days off from `start` up to `back`.
  var away = 0, back: Int = start
  absences = @absences()
  for at, (from, to) in absences {
    invariant start <= back < start + @estimates.response + away
    invariant away == range_list(start, back).count(day => @is_day_off(day))
    invariant 0 <= away <= back - start and back <= 364 + 90
    invariant every earlier in 0..at { absences[earlier].1 <= back }

    prove every day in back..from { not @is_day_off(day) }
    prove every day in from..to { @is_day_off(day) }
    if from >= start + @estimates.response + away { break }
    if to > back {
      proof count_goes_on(self, start, back, max(from, back), false)
      proof count_goes_on(self, start, max(from, back), to, true)
      away += to - max(from, back)
      back = to
    }
  }

  prove every day in back..start + @estimates.response + away { not @is_day_off(day) }
  proof count_goes_on(self, start, back, start + @estimates.response + away, false)
  away
}
