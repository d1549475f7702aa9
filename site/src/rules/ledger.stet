// Runs one option through the year. Nothing here can see the weights, or any other option.
import ./measures { Each, Measure }
import ./packaging { Option, Source }
import ./prices { price }
import ./scenario { Event, Hours, Library, Scenario, Upgrade }
import ./shipping { Shipment }
import ./timetable

// No charge is negative. The fields' limits keep each far below this, which keeps it from
// overflowing.
pub type Figure = Int where 0 <= it <= 1_000_000_000

// One reason that an event costs something. Both its amount and its explanation come from the
// values that it holds.
pub type Charge =
  | builds(count: Figure)
  | building(count: Figure, each: Hours)
  | refreshing(count: Figure, each: Hours)
  | patching(Hours)
  | checking(Hours)
  | porting(library: Text, hours: Hours)
  | migrating(Hours)
  | package_update(megabytes: Figure, percent: Figure)
  | library_update(megabytes: Figure)
  | runtime_update(megabytes: Figure)
  | absence(days: Figure)
  | response(days: Figure)
  | holding(days: Figure)
  | publishing(days: Figure)
  | supplier(source: Source, days: Figure)

// Returns which cost this adds to, and how many tenths.
pub fn Charge.cost(self) -> (Measure, Int) {
  match self {
    :builds(count) => (:rebuilds, count * 10)
    :building(count, each) | :refreshing(count, each) => (:labor, count * each.units)
    :patching(hours) | :checking(hours) | :porting(_, hours) | :migrating(hours) =>
      (:labor, hours.units)
    :package_update(megabytes, percent) => (:download, (megabytes * percent).ceil_div(10))
    :library_update(megabytes) | :runtime_update(megabytes) => (:download, megabytes * 10)
    :absence(days) | :response(days) | :holding(days) | :publishing(days) | :supplier(_, days) =>
      (:waiting, days * 10)
  }
}

pub fn Charge.amount(self, measure: Measure) -> Int {
  claim never panics
  claim result >= 0

  (charged, tenths) = @cost()
  if charged == measure { tenths } else { 0 }
}

// What one event costs one option. Only work has a shipment, and only if updates are shared.
pub data Line { event: Event, shipment: Shipment?, charges: List<Charge> }

pub fn Line.amount(self, measure: Measure) -> Int { @charges.sum(charge => charge.amount(measure)) }

pub fn run_year(scenario: Scenario, option: Option) -> List<Line> {
  // No event is skipped, repeated or altered, whatever the option.
  claim result.size == scenario.events.size
  claim every i in 0..result.size { result[i].event == scenario.events[i] }
  claim timetable.is_kept(scenario, option, result.map(line => line.shipment))
  claim every line in result {
    every measure: Measure {
      line.amount(measure) == price(scenario, option, line.event, line.shipment, measure)
    }
  }

  shipments = shipping.plan(scenario, option)
  List.filled_by(scenario.events.size, at => {
    (event, shipment) = (scenario.events[at], shipments[at])
    Line { event, shipment, charges: charges_for(scenario, option, event, shipment) }
  })
}

pub fn totals(lines: [Line]) -> Each<Int> {
  claim every measure: Measure {
    result.get(measure) == lines.sum(line => line.amount(measure))
  }

  Each {
    rebuilds: lines.sum(line => line.amount(:rebuilds)),
    labor: lines.sum(line => line.amount(:labor)),
    download: lines.sum(line => line.amount(:download)),
    waiting: lines.sum(line => line.amount(:waiting)),
  }
}

// What one update costs, however many events it carries.
pub fn update_costs(scenario: Scenario, option: Option) -> Each<Int> {
  claim every measure: Measure {
    result.get(measure) == prices.update_price(scenario, option, measure)
  }

  charges = rebuild(scenario, option, none)
  Each {
    rebuilds: charges.sum(charge => charge.amount(:rebuilds)),
    labor: charges.sum(charge => charge.amount(:labor)),
    download: charges.sum(charge => charge.amount(:download)),
    waiting: 0,
  }
}

spec fn total(charges: [Charge], measure: Measure) -> Int {
  charges.sum(charge => charge.amount(measure))
}

spec fn is_the_price(
  charges: [Charge],
  scenario: Scenario,
  option: Option,
  event: Event,
  shipment: Shipment?,
) -> Bool {
  every measure: Measure {
    total(charges, measure) == price(scenario, option, event, shipment, measure)
  }
}

fn charges_for(
  scenario: Scenario,
  option: Option,
  event: Event,
  shipment: Shipment?,
) -> List<Charge> {
  claim is_the_price(result, scenario, option, event, shipment)

  match event.what {
    :release => release(scenario, option, shipment)
    :fix(id) => fix(scenario, option, event, scenario.library(id), shipment)
    :upgrade(changes) => upgrade(scenario, option, event, changes, shipment)
    :away(_) => []
  }
}

fn release(scenario: Scenario, option: Option, shipment: Shipment?) -> List<Charge> {
  claim every event: Event {
    if event.what is :release { is_the_price(result, scenario, option, event, shipment) }
  }

  bundled = option.libraries_from(:bundled, scenario).size
  rebuild(scenario, option, shipment) + [Charge.refreshing(bundled, scenario.estimates.refreshing)]
}

// Whoever supplies a library has to ship its fix.
fn fix(
  scenario: Scenario,
  option: Option,
  event: Event,
  library: Library,
  shipment: Shipment?,
) -> List<Charge> {
  proved require event.what == :fix(library.id)
  proved require scenario.libraries.first_where(it => it.id == library.id) == library
  claim is_the_price(result, scenario, option, event, shipment)

  estimates = scenario.estimates
  match option.source(library.id) {
    :bundled => rebuild(scenario, option, shipment)
      + [Charge.patching(estimates.patching)]
      + wait_for_maintainer(scenario, option, event, shipment)
    :runtime => [:library_update(library.size), :supplier(:runtime, estimates.runtime_delay)]
    :system => [:library_update(library.size), :supplier(:system, estimates.system_delay)]
  }
}

// A changed system library breaks the application until it's ported. A renewed runtime needs a
// rebuild too, but nobody waits for that, since the old runtime goes on working.
fn upgrade(
  scenario: Scenario,
  option: Option,
  event: Event,
  changes: Upgrade,
  shipment: Shipment?,
) -> List<Charge> {
  proved require event.what == :upgrade(changes)
  claim is_the_price(result, scenario, option, event, shipment)

  broken = option.broken_by(changes, scenario)
  migrates = option.has_to_migrate(changes, scenario)
  prove migrates == prices.is_stranded(scenario, option, changes)
  prove broken.is_empty() != prices.is_urgent(scenario, option, event)
  prove broken.sum(it => it.porting.units)
    == scenario.libraries.sum(it => if prices.is_broken(it, option, changes) {
      it.porting.units
    } else {
      0
    })

  var charges: List<Charge> = [:checking(scenario.estimates.checking)]
  for at, library in broken {
    invariant total(charges, :labor)
      == scenario.estimates.checking.units + broken[..at].sum(it => it.porting.units)
    invariant total(charges, :rebuilds) == 0
      and total(charges, :download) == 0
      and total(charges, :waiting) == 0

    charges.push(:porting(library.name, library.porting))
  }

  if migrates {
    charges.push(:migrating(scenario.estimates.migrating))
    charges.push(:runtime_update(scenario.estimates.runtime_size))
  }

  if migrates or not broken.is_empty() { charges += rebuild(scenario, option, shipment) }
  if not broken.is_empty() {
    charges += wait_for_maintainer(scenario, option, event, shipment)
  }

  prove total(charges, :rebuilds) == price(scenario, option, event, shipment, :rebuilds)
  prove total(charges, :labor) == price(scenario, option, event, shipment, :labor)
  prove total(charges, :download) == price(scenario, option, event, shipment, :download)
  prove total(charges, :waiting) == price(scenario, option, event, shipment, :waiting)
  charges
}

fn rebuild(scenario: Scenario, option: Option, shipment: Shipment?) -> List<Charge> {
  spec is_free = prices.is_carried(shipment)
  claim total(result, :rebuilds) == if is_free { 0 } else { option.targets * 10 }
  claim total(result, :labor) == if is_free { 0 } else { option.targets * option.building.units }
  claim total(result, :download) == if is_free { 0 } else { prices.update_size(scenario, option) }
  claim total(result, :waiting) == 0

  if shipment is some(shared) and not shared.is_payer { return [] }
  [
    :builds(option.targets),
    :building(option.targets, option.building),
    :package_update(option.package_size(scenario), option.update_share),
  ]
}

fn wait_for_maintainer(
  scenario: Scenario,
  option: Option,
  event: Event,
  shipment: Shipment?,
) -> List<Charge> {
  claim every measure: Measure {
    total(result, measure)
      == if measure == :waiting {
        prices.days_to_ship(scenario, option, event, shipment) * 10
      } else {
        0
      }
  }

  [
    :absence(scenario.days_held_up(event.day)),
    :response(scenario.estimates.response),
    :holding(shipment?.days_held else 0),
    :publishing(option.publishing),
  ]
}
