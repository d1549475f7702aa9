// What a first visit shows. Every number here is made up.
import ./rules/calendar { Month }
import ./rules/measures { Each }
import ./rules/packaging { Option, Source }
import ./rules/requirements { Limit, Requirements }
import ./rules/scenario {
  Estimates, Event, Happening, Hours, Library, Megabytes, Scenario, Stock, Upgrade,
}
import ./rules/study { Study }

table Part | title: Str      | size: Megabytes | porting: Hours | stock: Stock  | is_in_runtime: Bool {
  toolkit  | "UI toolkit"    | 38              | 9.0            | :preinstalled | true
  codecs   | "Media codecs"  | 24              | 5.0            | :fetched      | true
  pdf      | "PDF renderer"  | 12              | 4.0            | :fetched      | false
  tls      | "TLS"           | 5               | 3.0            | :preinstalled | true
  images   | "Image decoder" | 3               | 2.0            | :preinstalled | true
  database | "Database"      | 2               | 1.5            | :preinstalled | true
}

fn Part.id(self) -> Int { Int(self) + 1 }

fn Part.library(self) -> Library {
  Library {
    id: @id(),
    name: @title,
    size: @size,
    porting: @porting,
    stock: @stock,
    is_in_runtime: @is_in_runtime,
  }
}

fn fix(part: Part) -> Happening { :fix(part.id()) }

fn upgrade(changed: [Part], renews_runtime: Bool = false) -> Happening {
  :upgrade(Upgrade { changed: changed.map(part => part.id()), renews_runtime })
}

fn likely_year() -> List<Event> {
  diary: List<(Month, Int, Happening)> = [
    (:january, 19, fix(:tls)),
    (:february, 9, :release),
    (:march, 12, fix(:images)),
    (:april, 22, upgrade([:toolkit, :tls])),
    (:may, 11, :release),
    (:may, 28, fix(:codecs)),
    (:june, 24, fix(:pdf)),
    (:july, 26, :away(14)),
    (:august, 2, fix(:tls)),
    (:august, 24, :release),
    (:september, 14, fix(:images)),
    (:october, 14, upgrade([:codecs], renews_runtime: true)),
    (:november, 3, fix(:database)),
    (:november, 23, :release),
    (:december, 10, fix(:codecs)),
  ]

  var events = List<Event>()
  for index, (month, date, what) in diary {
    events.push(Event { id: index + 1, day: month.day(date), what })
  }

  events
}

// The usual package for someone who takes all that they can from one source.
pub fn usual_option(source: Source, libraries: [Library]) -> Option {
  sources = Map.of(libraries, it => (it.id, if source.has(it) { source } else { Source.bundled }))
  match source {
    :system => Option {
      letter: :a,
      name: "System libraries",
      sources,
      targets: 3,
      building: 0.5,
      publishing: 2,
      update_share: 100,
      is_sandboxed: false,
    }
    :bundled => Option {
      letter: :b,
      name: "Bundle everything",
      sources,
      targets: 1,
      building: 1.5,
      publishing: 0,
      update_share: 100,
      is_sandboxed: false,
    }
    :runtime => Option {
      letter: :c,
      name: "Shared runtime",
      sources,
      targets: 1,
      building: 1.0,
      publishing: 1,
      update_share: 60,
      is_sandboxed: true,
    }
  }
}

pub fn first_study() -> Study {
  libraries = Part.all.map(part => part.library())
  estimates = Estimates {
    app_size: 18,
    runtime_size: 420,
    response: 2,
    system_delay: 5,
    runtime_delay: 8,
    refreshing: 0.5,
    patching: 1.0,
    checking: 1.0,
    migrating: 6.0,
  }

  Study {
    scenario: Scenario { libraries, events: likely_year(), estimates },
    options: [Source.system, :bundled, :runtime].map(source => usual_option(source, libraries)),
    requirements: Requirements {
      installs_offline: false,
      is_sandboxed: false,
      wait_days: Limit { is_on: false, most: 7 },
      package_megabytes: Limit { is_on: false, most: 80 },
      labor_hours: Limit { is_on: false, most: 30 },
    },
    budgets: Each { rebuilds: 24, labor: 60, download: 1500, waiting: 60 },
    weights: Each { rebuilds: 20, labor: 40, download: 25, waiting: 40 },
  }
}
