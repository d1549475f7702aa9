// One way to package the application.
import fields
import json { Json }
import ./scenario { Days, Hours, Library, Name, Scenario, Upgrade }

// Where the application gets a library from.
pub table Source | place: Str {
  bundled        | "Inside the package"
  runtime        | "In the shared runtime"
  system         | "On the system"
}

pub fn Source.has(self, library: Library) -> Bool {
  match self {
    :bundled => true
    :runtime => library.is_in_runtime
    :system => library.stock != :missing
  }
}

// An option keeps its letter, and the color that goes with it, while others come and go.
pub table Letter | label: Str {
  a              | "A"
  b              | "B"
  c              | "C"
  d              | "D"
  e              | "E"
  f              | "F"
}

pub const max_hold = 90

pub type Targets = Int where 1 <= it <= 20, "Enter 1 to 20 builds."
pub type Percent = Int where 1 <= it <= 100, "Enter 1 to 100 percent."
pub type Hold = Int where 0 <= it <= 90, "Enter 0 to 90 days."

pub data Option {
  key letter: Letter,
  name: Name,
  // By library id. A library that isn't listed is bundled.
  sources: Map<Int, Source> = Map(),
  // How many builds one update takes, as when each distribution needs its own.
  targets: Targets,
  building: Hours,
  publishing: Days,
  // How much of the package a user downloads for an update.
  update_share: Percent,
  is_sandboxed: Bool,
  // The most days that a finished fix may wait for a release, if updates are shared.
  hold: Hold = 0,
  // Whether "Best" is ticked, so that the page picks the hold.
  wants_best_hold: Bool = false,
}

pub Option is Json
pub Option is fields.Fields { skip sources }

// Its name with no spaces at the ends, and no runs of them.
pub fn Option.tidy_name(self) -> Text {
  @name.split(' ').list().filter(word => not word.is_empty()).join(" ")
}

// Whether an option with another letter has the same name, stray spaces aside.
pub fn Option.shares_name(self, options: [Option]) -> Bool {
  name = @tidy_name()
  options.any(it => it.letter != @letter and it.tidy_name() == name)
}

// What follows a name that's shared, to tell its option from the others.
pub fn Letter.suffix(self) -> Text { " ({@label})" }

pub fn Option.source(self, library: Int) -> Source { @sources.get(library) else :bundled }

pub fn Option.move(edit self, library: Int, to: Source) {
  claim @source(library) == to
  claim every other: Int {
    other == library or @source(other) == (old self).source(other)
  }

  claim identical(self, Option { ..old self, sources: @sources })

  if @source(library) != to { @sources[library] = to }
}

pub fn Option.moved(self, library: Int, to: Source) -> Option {
  var moved = copy self
  moved.move(library, to)
  moved
}

pub fn Option.libraries_from(self, source: Source, scenario: Scenario) -> List<Library> {
  scenario.libraries.filter(library => @source(library.id) == source)
}

pub fn Option.broken_by(self, upgrade: Upgrade, scenario: Scenario) -> List<Library> {
  scenario.libraries.filter(it => @source(it.id) == :system and upgrade.changed.has(it.id))
}

pub fn Option.has_to_migrate(self, upgrade: Upgrade, scenario: Scenario) -> Bool {
  upgrade.renews_runtime and not @libraries_from(:runtime, scenario).is_empty()
}

pub fn Option.package_size(self, scenario: Scenario) -> Int {
  claim result
    == scenario.estimates.app_size
      + scenario.libraries.sum(it => if @source(it.id) == :bundled { it.size } else { 0 })

  scenario.estimates.app_size + @libraries_from(:bundled, scenario).sum(library => library.size)
}
