// The sentences that say why something costs what it does, or is ruled out.
import ./rules/calendar
import ./rules/measures { Measure }
import ./rules/packaging { Source }
import ./rules/requirements { Breach }
import ./rules/scenario { Event, Scenario }
import ./wording { listed, quantity }

pub fn event_name(event: Event, scenario: Scenario) -> Text {
  match event.what {
    :release => "Release"
    :fix(library) => "Fix to {scenario.library(library).name}"
    :upgrade(_) => "System upgrade"
    :away(days) => "Away for {days.with_noun("day", "days")}"
  }
}

pub fn event_title(event: Event, scenario: Scenario) -> Text {
  "{event_name(event, scenario)}, {calendar.label(event.day)}"
}

table supplier(source: Source) -> Str {
  :bundled => "the package"
  :runtime => "the shared runtime"
  :system  => "the system"
}

pub fn reasons(breaches: [Breach], scenario: Scenario) -> List<Text> {
  Source.all.filter_map(source => offline_reason(breaches, source))
    + breaches.filter_map(breach => other_reason(breach, scenario))
}

// One sentence covers all that has to be fetched for a source.
fn offline_reason(breaches: [Breach], source: Source) -> Text? {
  var names = List<Text>()
  for breach in breaches {
    if breach is :needs_network(name, from) and from == source { names.push(name) }
  }

  if names.is_empty() { return none }
  if source == :runtime {
    "No offline install: the shared runtime has to be fetched for {listed(names)}."
  } else {
    "No offline install: the system has to fetch {listed(names)}."
  }
}

fn other_reason(breach: Breach, scenario: Scenario) -> Text? {
  match breach {
    :needs_network(_, _) => none
    :not_supplied(name, source) => "It won't run: {supplier(source)} doesn't have {name}."
    :not_sandboxed => "It has no sandbox."
    :too_large(size, most) => "Its package is {excess(size * 10, most, :download)}."
    :too_much_work(labor, most) => "Its year takes {excess(labor, most, :labor)}."
    :too_slow(event, wait, most) =>
      "{event_title(event, scenario)}: users wait {excess(wait, most, :waiting)}."
  }
}

fn excess(tenths: Int, most: Int, measure: Measure) -> Text {
  "{quantity(tenths, measure)}, and the limit is {most.with_commas()}"
}
