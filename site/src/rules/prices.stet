// What each event should cost, in tenths, as the page's chapter on the method tells it. Only claims
// use this. The ledger is proved to agree with it, so keep the two apart.
import ./measures { Measure }
import ./packaging { Option }
import ./scenario { Event, Library, Scenario, Upgrade }
import ./shipping { Shipment }

// With no shipment, the event is costed by itself.
pub spec fn price(
  year: Scenario,
  option: Option,
  event: Event,
  shipment: Shipment?,
  measure: Measure,
) -> Int {
  pays = is_rebuilt(year, option, event) and not is_carried(shipment)
  update = if pays { update_price(year, option, measure) } else { 0 }
  match measure {
    :rebuilds => update
    :labor => update + own_work(year, option, event)
    :download => update + supplied_update(year, option, event)
    :waiting => days_waited(year, option, event, shipment) * 10
  }
}

// What's charged once for an update, however many events it carries.
pub spec fn update_price(year: Scenario, option: Option, measure: Measure) -> Int {
  match measure {
    :rebuilds => option.targets * 10
    :labor => option.targets * option.building.units
    :download => update_size(year, option)
    :waiting => 0
  }
}

pub spec fn is_carried(shipment: Shipment?) -> Bool { shipment is some(it) and not it.is_payer }

pub spec fn is_broken(library: Library, option: Option, upgrade: Upgrade) -> Bool {
  option.source(library.id) == :system and upgrade.changed.has(library.id)
}

pub spec fn is_stranded(year: Scenario, option: Option, upgrade: Upgrade) -> Bool {
  upgrade.renews_runtime and any library in year.libraries { option.source(library.id) == :runtime }
}

// Whether users are left with a fault until the maintainer ships an update.
pub spec fn is_urgent(year: Scenario, option: Option, event: Event) -> Bool {
  match event.what {
    :fix(id) => option.source(id) == :bundled
    :upgrade(upgrade) => any library in year.libraries { is_broken(library, option, upgrade) }
    :release | :away(_) => false
  }
}

pub spec fn is_rebuilt(year: Scenario, option: Option, event: Event) -> Bool {
  event.what is :release
    or is_urgent(year, option, event)
    or (event.what is :upgrade(upgrade) and is_stranded(year, option, upgrade))
}

// Her labor, apart from the builds.
spec fn own_work(year: Scenario, option: Option, event: Event) -> Int {
  hours = year.estimates
  match event.what {
    :release =>
      year.libraries.count(it => option.source(it.id) == :bundled) * hours.refreshing.units
    :fix(id) => if option.source(id) == :bundled { hours.patching.units } else { 0 }
    :upgrade(upgrade) => hours.checking.units
      + year.libraries.sum(it => if is_broken(it, option, upgrade) { it.porting.units } else { 0 })
      + if is_stranded(year, option, upgrade) { hours.migrating.units } else { 0 }
    :away(_) => 0
  }
}

// Megabytes times a percentage are hundredths, and those are rounded up.
pub spec fn update_size(year: Scenario, option: Option) -> Int {
  claim result > 0

  bundled = year.libraries.sum(it => if option.source(it.id) == :bundled { it.size } else { 0 })
  ((year.estimates.app_size + bundled) * option.update_share + 9) / 10
}

spec fn supplied_update(year: Scenario, option: Option, event: Event) -> Int {
  match event.what {
    :fix(id) if option.source(id) != :bundled => if year.libraries.first_where(it => it.id == id)
        is some(fixed) {
      fixed.size * 10
    } else {
      0
    }
    :upgrade(upgrade) if is_stranded(year, option, upgrade) => year.estimates.runtime_size * 10
    else => 0
  }
}

// days_held_up has claims of its own, which leave it only one answer.
pub spec fn days_to_ship(year: Scenario, option: Option, event: Event, shipment: Shipment?) -> Int {
  held = shipment?.days_held else 0
  year.estimates.response + year.days_held_up(event.day) + held + option.publishing
}

spec fn days_waited(year: Scenario, option: Option, event: Event, shipment: Shipment?) -> Int {
  if is_urgent(year, option, event) { return days_to_ship(year, option, event, shipment) }

  match event.what {
    :fix(id) if option.source(id) == :runtime => year.estimates.runtime_delay
    :fix(_) => year.estimates.system_delay
    else => 0
  }
}
