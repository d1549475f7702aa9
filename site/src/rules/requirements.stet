// Hard requirements, which no weight can make up for.
import json { Json }
import ./ledger { Line }
import ./packaging { Option, Source }
import ./scenario { Event, Library, Scenario }

pub type Bound = Int where 1 <= it <= 99_999, "Enter 1 to 99,999."

// A limit remembers its number while it's turned off.
pub data Limit { is_on: Bool, most: Bound }

pub data Requirements {
  installs_offline: Bool,
  is_sandboxed: Bool,
  wait_days: Limit,
  package_megabytes: Limit,
  labor_hours: Limit,
}

pub Requirements is Json

// Why an option is ruled out.
pub type Breach =
  | not_supplied(library: Text, source: Source)
  | needs_network(library: Text, source: Source)
  | not_sandboxed
  | too_slow(event: Event, tenths: Int, most: Int)
  | too_large(megabytes: Int, most: Int)
  | too_much_work(tenths: Int, most: Int)

// The requirements as the maintainer would put them. Only claims use this.
pub spec fn are_met(
  wanted: Requirements,
  scenario: Scenario,
  option: Option,
  lines: [Line],
) -> Bool {
  (every library in scenario.libraries { can_be_had(wanted, library, option.source(library.id)) })
    and (not wanted.is_sandboxed or option.is_sandboxed)
    and (not wanted.wait_days.is_on
      or every line in lines { line.amount(:waiting) <= wanted.wait_days.most * 10 })
    and (not wanted.package_megabytes.is_on
      or option.package_size(scenario) <= wanted.package_megabytes.most)
    and (not wanted.labor_hours.is_on
      or lines.sum(line => line.amount(:labor)) <= wanted.labor_hours.most * 10)
}

pub spec fn can_be_had(wanted: Requirements, library: Library, source: Source) -> Bool {
  match source {
    :bundled => true
    :runtime => library.is_in_runtime and not wanted.installs_offline
    :system =>
      library.stock == :preinstalled or (library.stock == :fetched and not wanted.installs_offline)
  }
}

// Whether the option really does fail in this way, with these names and figures.
pub spec fn Breach.is_true(
  self,
  wanted: Requirements,
  scenario: Scenario,
  option: Option,
  lines: [Line],
) -> Bool {
  match self {
    :not_supplied(name, source) => any library in scenario.libraries {
      library.name == name
        and option.source(library.id) == source
        and not is_offered(library, source)
    }
    :needs_network(name, source) => any library in scenario.libraries {
      library.name == name
        and option.source(library.id) == source
        and is_offered(library, source)
        and not can_be_had(wanted, library, source)
    }
    :not_sandboxed => wanted.is_sandboxed and not option.is_sandboxed
    :too_slow(event, wait, most) => wanted.wait_days.is_set_to(most)
      and wait > most * 10
      and any line in lines { line.event == event and line.amount(:waiting) == wait }
    :too_large(size, most) => wanted.package_megabytes.is_set_to(most)
      and size > most
      and size == option.package_size(scenario)
    :too_much_work(labor, most) => wanted.labor_hours.is_set_to(most)
      and labor > most * 10
      and labor == lines.sum(line => line.amount(:labor))
  }
}

spec fn is_offered(library: Library, source: Source) -> Bool {
  (source != :runtime or library.is_in_runtime) and (source != :system or library.stock != :missing)
}

spec fn Limit.is_set_to(self, most: Int) -> Bool { @is_on and @most == most }

pub fn breaches(
  wanted: Requirements,
  scenario: Scenario,
  option: Option,
  lines: [Line],
) -> List<Breach> {
  claim result.is_empty() == are_met(wanted, scenario, option, lines)
  claim every breach in result { breach.is_true(wanted, scenario, option, lines) }
  claim every breach: Breach {
    if breach.is_true(wanted, scenario, option, lines) { result.has(breach) }
  }

  var found = scenario.libraries.filter_map(it => supply_breach(wanted, it, option.source(it.id)))
  if wanted.is_sandboxed and not option.is_sandboxed { found.push(:not_sandboxed) }

  size = option.package_size(scenario)
  if wanted.package_megabytes.is_passed_by(size * 10) {
    found.push(:too_large(size, wanted.package_megabytes.most))
  }

  labor = lines.sum(line => line.amount(:labor))
  if wanted.labor_hours.is_passed_by(labor) {
    found.push(:too_much_work(labor, wanted.labor_hours.most))
  }

  found + lines.filter_map(line => wait_breach(wanted.wait_days, line))
}

fn supply_breach(wanted: Requirements, library: Library, source: Source) -> Breach? {
  if not source.has(library) { return some(:not_supplied(library.name, source)) }

  is_fetched = source == :runtime or (source == :system and library.stock == :fetched)
  if is_fetched and wanted.installs_offline { return some(:needs_network(library.name, source)) }
  none
}

fn wait_breach(limit: Limit, line: Line) -> Breach? {
  wait = line.amount(:waiting)
  if limit.is_passed_by(wait) { some(:too_slow(line.event, wait, limit.most)) } else { none }
}

pub fn Limit.is_passed_by(self, tenths: Int) -> Bool { @is_on and tenths > @most * 10 }
