// A small case to work out by hand. No two estimates are equal, so using the wrong one shows.
import ./measures { Each }
import ./packaging { Letter, Option, Source }
import ./requirements { Limit, Requirements }
import ./scenario { Estimates, Event, Happening, Library, Scenario, Upgrade }
import ./scoring { Weight, Weights }
import ./study { Study }

pub const toolkit = 1
pub const codec = 2

pub fn year_of(happenings: [(Int, Happening)]) -> Scenario {
  var events = List<Event>()
  for id, (day, what) in happenings { events.push(Event { id, day, what }) }

  Scenario {
    libraries: [
      Library {
        id: toolkit,
        name: "Toolkit",
        size: 40,
        porting: 6.0,
        stock: :preinstalled,
        is_in_runtime: true,
      },
      Library {
        id: codec,
        name: "Codec",
        size: 15,
        porting: 2.5,
        stock: :fetched,
        is_in_runtime: false,
      },
    ],
    events,
    estimates: Estimates {
      app_size: 10,
      runtime_size: 300,
      response: 2,
      system_delay: 9,
      runtime_delay: 5,
      refreshing: 0.4,
      patching: 1.1,
      checking: 0.7,
      migrating: 4.0,
    },
  }
}

pub fn option_with(toolkit_from: Source, codec_from: Source, letter: Letter = :a) -> Option {
  var sources = Map<Int, Source>()
  sources[toolkit] = toolkit_from
  sources[codec] = codec_from
  Option {
    letter,
    name: "Option {letter.label}",
    sources,
    targets: 3,
    building: 1.5,
    publishing: 1,
    update_share: 50,
    is_sandboxed: false,
  }
}

pub fn no_requirements() -> Requirements {
  off = Limit { is_on: false, most: 1 }
  Requirements {
    installs_offline: false,
    is_sandboxed: false,
    wait_days: off,
    package_megabytes: off,
    labor_hours: off,
  }
}

pub fn weights_of(rebuilds: Weight, labor: Weight, download: Weight, waiting: Weight) -> Weights {
  Each { rebuilds, labor, download, waiting }
}

// One fix to the toolkit. In points, A costs 30, 56, 25 and 30, B costs 0, 0, 40 and 50, and C
// costs 0, 0, 40 and 90.
pub fn one_fix() -> Study {
  Study {
    scenario: year_of([(5, :fix(toolkit))]),
    options: [
      option_with(:bundled, :system, letter: :a),
      option_with(:runtime, :bundled, letter: :b),
      option_with(:system, :bundled, letter: :c),
    ],
    requirements: no_requirements(),
    budgets: Each { rebuilds: 10, labor: 10, download: 100, waiting: 10 },
    weights: weights_of(10, 10, 10, 10),
  }
}

// A diary is drawn at random. It's kept to a few weeks, so that its events often tie and meet, and
// counts back from the year's last day, so that some work runs past it.
pub type Few = Int where 0 <= it <= 24

pub type Entry =
  | release
  | fix(is_codec: Bool, is_critical: Bool)
  | upgrade(breaks: Bool, renews_runtime: Bool)
  | away(Few)

pub type Diary = List<(Few, Entry)>

// An upgrade that breaks a library breaks `fragile`, and `spread` stretches the gaps between
// events. The ids run backward, since no rule may go by them.
pub fn year_from(diary: Diary, fragile: Int, spread: Int = 1) -> Scenario {
  var year = year_of([])
  for at, (days_left, entry) in diary {
    what: Happening = match entry {
      :release => :release
      :fix(is_codec, _) => :fix(if is_codec { codec } else { toolkit })
      :upgrade(breaks, renews_runtime) =>
        :upgrade(Upgrade { changed: [fragile][..Int(breaks)], renews_runtime })
      :away(days) => :away(days / 3 + 1)
    }

    is_critical = entry is :fix(_, true)
    year.events.push(Event { id: 999 - at, day: 364 - days_left * spread, what, is_critical })
  }

  year
}
