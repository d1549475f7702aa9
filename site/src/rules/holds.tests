import ./fixtures {
  Diary, Few, codec, one_fix, option_with, toolkit, weights_of, year_from, year_of,
}
import ./packaging { Source }
import ./scenario { Happening }
import ./scoring { Weights }

const bundle = option_with(:bundled, :bundled)

// An update is 3 builds, 4.5 hours and 32.5 MB, which is as many points as 10.75 days of waiting.
fn study_of(happenings: [(Int, Happening)]) -> Study {
  Study { ..one_fix(), scenario: Scenario { ..year_of(happenings), shares_updates: true } }
}

// The fixes are ready 5, 10 and 11 days before the release. Unheld, users wait 3 days for each.
fn three_fixes() -> Study {
  study_of([(93, :fix(codec)), (88, :fix(codec)), (87, :fix(toolkit)), (100, :release)])
}

test "a fix is held just if the update that it spares is worth the wait" {
  expect best(three_fixes(), bundle) == 10
  expect best(Study { ..three_fixes(), weights: weights_of(10, 10, 10, 9) }, bundle) == 11
}

test "between equal scores the shortest hold is picked, whatever the hold was" {
  option = Option { ..bundle, hold: 40 }
  expect best(study_of([]), option) == 0
  expect best(study_of([(5, :fix(codec))]), option) == 0
  expect best(Study { ..three_fixes(), weights: weights_of(0, 0, 0, 0) }, option) == 0

  // Three builds at a weight of 10 are exactly as much as ten days at 3.
  expect best(Study { ..three_fixes(), weights: weights_of(10, 0, 0, 3) }, option) == 5
}

test "the longest hold is tried, and none that's longer" {
  year = study_of([(7, :fix(codec)), (8, :fix(codec)), (100, :release)])
  expect best(Study { ..year, weights: weights_of(1, 0, 0, 0) }, bundle) == 90
}

test "only holds that leave the option allowed count, unless none does" {
  for (days, hours, hold) in [
    (13, 99, 10), (12, 99, 5), (7, 99, 0), (2, 99, 10), (99, 9, 11), (99, 8, 10), (13, 9, 10),
  ] {
    var given = three_fixes()
    given.requirements.wait_days = Limit { is_on: true, most: days }
    given.requirements.labor_hours = Limit { is_on: true, most: hours }
    expect (days, hours, best(given, bundle)) == (days, hours, hold)

    // No hold makes up for a missing sandbox.
    given.requirements.is_sandboxed = true
    expect best(given, bundle) == 10
  }
}

data Draw {
  diary: Diary,
  // Whether the events are spread out past the longest hold.
  is_spread: Bool,
  sources: (Source, Source),
  weights: Weights,
  wait_limit: Few?,
  labor_limit: Few?,
}

fn Draw.study(self) -> Study {
  year = year_from(@diary, codec, spread: if @is_spread { 7 } else { 1 })
  var given = Study {
    ..one_fix(),
    scenario: Scenario { ..year, shares_updates: true },
    weights: @weights,
  }

  if @wait_limit is some(n) {
    given.requirements.wait_days = Limit { is_on: true, most: n + 1 }
  }

  if @labor_limit is some(n) {
    given.requirements.labor_hours = Limit { is_on: true, most: 2 * n + 1 }
  }

  given
}

test "every hold fares as it does in a run of the whole year, and the best is picked" (draw: Draw) {
  set_time_limit(120s)
  (given, option) = (draw.study(), option_with(draw.sources.0, draw.sources.1))
  runs = List.filled_by(91, hold => given.assess(Option { ..option, hold }))
  expect prospects(given, option)
    == runs.map(run => Prospect { costs: run.costs, is_allowed: run.is_eligible() })

  counted = runs.filter(run => run.is_eligible() or not runs.any(other => other.is_eligible()))
  lowest = counted.map(run => run.burden(given.weights)).min()
  expect counted.first_where(run => run.burden(given.weights) == lowest)?.option.hold
    == best(given, option)
}
