// What each event should cost, in tenths, as the page's chapter on the method tells it. Only claims
// use this. The ledger is proved to agree with it, so keep the two apart.
import ./measures { Measure }
import ./packaging { Option }
import ./scenario { Event, Library, Scenario, Upgrade }

pub spec fn price(year: Scenario, option: Option, event: Event, measure: Measure) -> Int {
  match measure {
    :rebuilds => builds(year, option, event) * 10
    :labor => builds(year, option, event) * option.building.units + own_work(year, option, event)
    :download => own_update(year, option, event) + supplied_update(year, option, event)
    :waiting => days_waited(year, option, event) * 10
  }
}

pub spec fn is_broken(library: Library, option: Option, upgrade: Upgrade) -> Bool {
  option.source(library.id) == :system and upgrade.changed.has(library.id)
}

pub spec fn is_stranded(year: Scenario, option: Option, upgrade: Upgrade) -> Bool {
  upgrade.renews_runtime and any library in year.libraries { option.source(library.id) == :runtime }
}

// Whether users are left with a fault until the maintainer ships an update.
pub spec fn is_urgent(year: Scenario, option: Option, event: Event) -> Bool {
  match event.what {
    :fix(id) => option.source(id) == :bundled
    :upgrade(upgrade) => any library in year.libraries { is_broken(library, option, upgrade) }
    :release | :away(_) => false
  }
}

spec fn is_rebuilt(year: Scenario, option: Option, event: Event) -> Bool {
  event.what is :release
    or is_urgent(year, option, event)
    or (event.what is :upgrade(upgrade) and is_stranded(year, option, upgrade))
}

spec fn builds(year: Scenario, option: Option, event: Event) -> Int {
  if is_rebuilt(year, option, event) { option.targets } else { 0 }
}

// Her labor, apart from the builds.
spec fn own_work(year: Scenario, option: Option, event: Event) -> Int {
  hours = year.estimates
  match event.what {
    :release =>
      year.libraries.count(it => option.source(it.id) == :bundled) * hours.refreshing.units
    :fix(id) => if option.source(id) == :bundled { hours.patching.units } else { 0 }
    :upgrade(upgrade) => hours.checking.units
      + year.libraries.sum(it => if is_broken(it, option, upgrade) { it.porting.units } else { 0 })
      + if is_stranded(year, option, upgrade) { hours.migrating.units } else { 0 }
    :away(_) => 0
  }
}

// Megabytes times a percentage are hundredths, and those are rounded up.
pub spec fn update_size(year: Scenario, option: Option) -> Int {
  claim result > 0

  bundled = year.libraries.sum(it => if option.source(it.id) == :bundled { it.size } else { 0 })
  ((year.estimates.app_size + bundled) * option.update_share + 9) / 10
}

spec fn own_update(year: Scenario, option: Option, event: Event) -> Int {
  if is_rebuilt(year, option, event) { update_size(year, option) } else { 0 }
}

spec fn supplied_update(year: Scenario, option: Option, event: Event) -> Int {
  match event.what {
    :fix(id) if option.source(id) != :bundled => if year.libraries.first_where(it => it.id == id)
        is some(fixed) {
      fixed.size * 10
    } else {
      0
    }
    :upgrade(upgrade) if is_stranded(year, option, upgrade) => year.estimates.runtime_size * 10
    else => 0
  }
}

// days_held_up has claims of its own, which leave it only one answer.
pub spec fn days_to_ship(year: Scenario, option: Option, event: Event) -> Int {
  year.estimates.response + year.days_held_up(event.day) + option.publishing
}

spec fn days_waited(year: Scenario, option: Option, event: Event) -> Int {
  if is_urgent(year, option, event) { return days_to_ship(year, option, event) }

  match event.what {
    :fix(id) if option.source(id) == :runtime => year.estimates.runtime_delay
    :fix(_) => year.estimates.system_delay
    else => 0
  }
}
