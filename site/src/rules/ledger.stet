// Runs one option through the year. Nothing here can see the weights, or any other option.
import ./measures { Each, Measure }
import ./packaging { Option, Source }
import ./scenario { Event, Hours, Library, Scenario, Upgrade }

// One reason that an event costs something. Both its amount and its explanation come from the
// values that it holds.
pub type Charge =
  | builds(count: Int)
  | building(count: Int, each: Hours)
  | refreshing(count: Int, each: Hours)
  | patching(Hours)
  | checking(Hours)
  | porting(library: Text, hours: Hours)
  | migrating(Hours)
  | package_update(megabytes: Int, percent: Int)
  | library_update(megabytes: Int)
  | runtime_update(megabytes: Int)
  | absence(days: Int)
  | response(days: Int)
  | publishing(days: Int)
  | supplier(source: Source, days: Int)

// Returns which cost this adds to, and how many tenths.
pub fn Charge.cost(self) -> (Measure, Int) {
  match self {
    :builds(count) => (:rebuilds, count * 10)
    :building(count, each) | :refreshing(count, each) => (:labor, count * each.units)
    :patching(hours) | :checking(hours) | :porting(_, hours) | :migrating(hours) =>
      (:labor, hours.units)
    :package_update(megabytes, percent) => (:download, (megabytes * percent).ceil_div(10))
    :library_update(megabytes) | :runtime_update(megabytes) => (:download, megabytes * 10)
    :absence(days) | :response(days) | :publishing(days) | :supplier(_, days) =>
      (:waiting, days * 10)
  }
}

pub fn Charge.amount(self, measure: Measure) -> Int {
  (charged, tenths) = @cost()
  if charged == measure { tenths } else { 0 }
}

// What one event costs one option.
pub data Line { event: Event, charges: List<Charge> }

pub fn Line.amount(self, measure: Measure) -> Int { @charges.sum(charge => charge.amount(measure)) }

pub fn run_year(scenario: Scenario, option: Option) -> List<Line> {
  // No event is skipped, repeated or altered, whatever the option.
  claim result.size == scenario.events.size
  claim every i in 0..result.size { result[i].event == scenario.events[i] }

  scenario.events.map(event => Line { event, charges: charges_for(scenario, option, event) })
}

pub fn totals(lines: [Line]) -> Each<Int> {
  claim every measure: Measure {
    result.get(measure) == lines.sum(line => line.amount(measure))
  }

  Each {
    rebuilds: lines.sum(line => line.amount(:rebuilds)),
    labor: lines.sum(line => line.amount(:labor)),
    download: lines.sum(line => line.amount(:download)),
    waiting: lines.sum(line => line.amount(:waiting)),
  }
}

fn charges_for(scenario: Scenario, option: Option, event: Event) -> List<Charge> {
  match event.what {
    :release => release(scenario, option)
    :fix(id) => fix(scenario, option, event, scenario.library(id))
    :upgrade(changes) => upgrade(scenario, option, event, changes)
    :away(_) => []
  }
}

fn release(scenario: Scenario, option: Option) -> List<Charge> {
  bundled = option.libraries_from(:bundled, scenario).size
  rebuild(scenario, option) + [Charge.refreshing(bundled, scenario.estimates.refreshing)]
}

// Whoever supplies a library has to ship its fix.
fn fix(scenario: Scenario, option: Option, event: Event, library: Library) -> List<Charge> {
  estimates = scenario.estimates
  match option.source(library.id) {
    :bundled => rebuild(scenario, option)
      + [Charge.patching(estimates.patching)]
      + wait_for_maintainer(scenario, option, event)
    :runtime => [:library_update(library.size), :supplier(:runtime, estimates.runtime_delay)]
    :system => [:library_update(library.size), :supplier(:system, estimates.system_delay)]
  }
}

// A changed system library breaks the application until it's ported. A renewed runtime needs a
// rebuild too, but nobody waits for that, since the old runtime goes on working.
fn upgrade(scenario: Scenario, option: Option, event: Event, changes: Upgrade) -> List<Charge> {
  broken = option.libraries_from(:system, scenario).filter(it => changes.changed.has(it.id))
  migrates = changes.renews_runtime and not option.libraries_from(:runtime, scenario).is_empty()

  var charges: List<Charge> = [:checking(scenario.estimates.checking)]
  for library in broken { charges.push(:porting(library.name, library.porting)) }
  if migrates {
    charges.push(:migrating(scenario.estimates.migrating))
    charges.push(:runtime_update(scenario.estimates.runtime_size))
  }

  if migrates or not broken.is_empty() { charges += rebuild(scenario, option) }
  if not broken.is_empty() { charges += wait_for_maintainer(scenario, option, event) }
  charges
}

fn rebuild(scenario: Scenario, option: Option) -> List<Charge> {
  [
    :builds(option.targets),
    :building(option.targets, option.building),
    :package_update(option.package_size(scenario), option.update_share),
  ]
}

fn wait_for_maintainer(scenario: Scenario, option: Option, event: Event) -> List<Charge> {
  [
    :absence(scenario.days_held_up(event.day)),
    :response(scenario.estimates.response),
    :publishing(option.publishing),
  ]
}
