// The sentences that say why something costs what it does, or is ruled out.
import ./rules/calendar
import ./rules/ledger { Charge, Line }
import ./rules/measures { Measure }
import ./rules/packaging { Source }
import ./rules/requirements { Breach }
import ./rules/scenario { Event, Hours, Scenario }
import ./wording { listed, quantity }

part proofs/explaining

pub fn event_name(event: Event, scenario: Scenario) -> Text {
  match event.what {
    :release => "Release"
    :fix(library) if event.is_critical => "Critical fix to {scenario.library(library).name}"
    :fix(library) => "Fix to {scenario.library(library).name}"
    :upgrade(_) => "System upgrade"
    :away(days) => "Away for {days.with_noun("day", "days")}"
  }
}

pub fn event_title(event: Event, scenario: Scenario) -> Text {
  "{event_name(event, scenario)}, {calendar.label(event.day)}"
}

// Says when a line's work ships, and with what. `lines` has to be the whole year that it's from.
pub fn shipping_note(line: Line, lines: [Line], scenario: Scenario) -> Text? {
  shipment = try line.shipment
  ships = "Ships {calendar.shipping_label(shipment.day)}"
  if not shipment.is_payer {
    return "{ships}, paid for by {event_title(lines[shipment.payer].event, scenario)}"
  }

  others = shipment.events - 1
  if others == 0 { ships } else { "{ships}, and carries {others.with_noun("other", "others")}" }
}

table supplier(source: Source) -> Str {
  :bundled => "the package"
  :runtime => "the shared runtime"
  :system  => "the system"
}

pub fn reasons(breaches: [Breach], scenario: Scenario) -> List<Text> {
  claim every breach in breaches {
    any reason in result { tells_of(reason, breach, breaches, scenario) }
  }

  claim result.is_empty() == breaches.is_empty()

  var found = Source.all.filter_map(source => offline_reason(breaches, source))
  found += breaches.filter_map(breach => other_reason(breach))
  if wait_reason(breaches, scenario) is some(reason) { found.push(reason) }
  found
}

// Names the longest wait, and counts the others that are too long.
fn wait_reason(breaches: [Breach], scenario: Scenario) -> Text? {
  claim if breaches.is_empty() { result is none }
  claim every breach in breaches {
    if breach is :too_slow(_, wait, _) {
      result is some(reason) and tells_of_wait(reason, wait, breaches, scenario)
    }
  }

  var waits = List<(Event, Int, Int)>()
  for at, breach in breaches {
    invariant waits.size == breaches[..at].count(it => it is :too_slow(_, _, _))
    invariant every it in waits {
      any seen in breaches { seen == :too_slow(it.0, it.1, it.2) }
    }

    invariant every seen in breaches[..at] {
      if seen is :too_slow(_, wait, _) {
        any it in waits { it.1 == wait }
      }
    }

    if breach is :too_slow(event, wait, most) { waits.push((event, wait, most)) }
  }

  (event, longest, most) = try waits.min_by(it => (-it.1, it.0.day))
  wait_sentence(event_title(event, scenario), excess(longest, most, :waiting), waits.size)
}

fn wait_sentence(title: Str, longest: Str, count: Size) -> Text {
  claim result.contains(title)
  claim result.contains(longest)
  claim count == 1 or result.contains(" {count} waits")

  worst = "{title}: users wait {longest}."
  if count == 1 { worst } else { "{worst} In all, {count} waits are too long." }
}

// One sentence covers all that has to be fetched for a source.
fn offline_reason(breaches: [Breach], source: Source) -> Text? {
  claim if breaches.is_empty() { result is none }
  claim every breach in breaches {
    if breach is :needs_network(name, from) and from == source {
      result is some(reason) and tells_of_fetch(reason, name, source)
    }
  }

  var names = List<Text>()
  for at, breach in breaches {
    invariant every seen in breaches[..at] {
      if seen is :needs_network(name, from) and from == source { names.has(name) }
    }

    if breach is :needs_network(name, from) and from == source { names.push(name) }
  }

  if names.is_empty() { none } else { fetch_sentence(names, source) }
}

fn fetch_sentence(names: [Text], source: Source) -> Text {
  claim every name in names { tells_of_fetch(result, name, source) }

  need = if source == :runtime { "has to be fetched for" } else { "has to fetch" }
  start = "No offline install: {supplier(source)} {need} "
  prove appears_at(start, supplier(source), "No offline install: ".size)
  "{start}{listed(names)}."
}

fn other_reason(breach: Breach) -> Text? {
  claim breach is :needs_network(_, _) | :too_slow(_, _, _)
    or (result is some(reason) and tells_of_other(reason, breach))

  match breach {
    :needs_network(_, _) | :too_slow(_, _, _) => none
    :not_supplied(name, source) => {
      proof stays_in("It won't run: ", supplier(source), " doesn't have {name}.", supplier(source))
      "It won't run: {supplier(source)} doesn't have {name}."
    }
    :not_sandboxed => "It has no sandbox."
    :too_large(size, most) => "Its package is {excess(size * 10, most, :download)}."
    :too_much_work(labor, most) => "Its year takes {excess(labor, most, :labor)}."
  }
}

fn excess(tenths: Int, most: Int, measure: Measure) -> Text {
  "{quantity(tenths, measure)}, and the limit is {most.with_commas()}"
}

// The sum behind one cost of one event. It's empty if there's nothing to pay.
pub fn working(line: Line, measure: Measure) -> Text {
  line.charges
    .filter(charge => charge.amount(measure) > 0)
    .map(charge => describe(charge))
    .join(" + ")
}

fn describe(charge: Charge) -> Text {
  (measure, tenths) = charge.cost()
  amount = quantity(tenths, measure)
  match charge {
    :builds(_) => "{amount} to ship an update"
    :building(count, each) => "{repeated(count, each)} to build"
    :refreshing(count, each) => "{repeated(count, each)} to refresh a bundled library"
    :patching(_) => "{amount} to take in the fix"
    :checking(_) => "{amount} to try the new system"
    :porting(library, _) => "{amount} to port to the new {library}"
    :migrating(_) => "{amount} to move to the new runtime"
    :package_update(size, percent) => "{percent}% of the {size.with_commas()} MB package"
    :library_update(_) => "{amount} for the library alone"
    :runtime_update(_) => "{amount} for the new runtime"
    :absence(_) => "{amount} while you're away"
    :response(_) => "{amount} for you to rebuild"
    :holding(_) => "{amount} held"
    :publishing(_) => "{amount} to publish"
    :supplier(source, _) => "{amount} for {supplier(source)} to ship the fix"
  }
}

fn repeated(count: Int, each: Hours) -> Text {
  hours = quantity(each.units, :labor)
  if count == 1 { hours } else { "{count} × {hours}" }
}
