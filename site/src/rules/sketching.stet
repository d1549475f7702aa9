// Fills in a whole year from three numbers.
import ./calendar { Day, days_in_year }
import ./scenario { Scenario, Upgrade }

pub type Count = Int where 0 <= it <= 36, "Enter 0 to 36."

// Replaces everything but the time away. The libraries take turns at being fixed and changed, and
// every second upgrade renews the runtime.
pub fn sketch(edit scenario: Scenario, releases: Count, fixes: Count, upgrades: Count) {
  ids = scenario.libraries.map(library => library.id)
  scenario.events.retain(event => event.what is :away(_))
  for turn in 0..releases { scenario.add_event(spread(turn, releases), :release) }
  for turn in 0..fixes {
    scenario.add_event(spread(turn, fixes), :fix(ids[turn % ids.size]))
  }

  for turn in 0..upgrades {
    upgrade = Upgrade { changed: [ids[turn % ids.size]], renews_runtime: turn % 2 == 1 }
    scenario.add_event(spread(turn, upgrades), :upgrade(upgrade))
  }
}

// The middle of one of `count` equal parts of the year.
fn spread(turn: Int, count: Int) -> Day { (2 * turn + 1) * days_in_year / (2 * count) }
