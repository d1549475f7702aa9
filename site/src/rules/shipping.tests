import ./fixtures { codec, option_with, toolkit, year_of }
import ./packaging { Hold }
import ./scenario { Happening, Upgrade }

const renewal = Happening.upgrade(Upgrade { changed: [codec], renews_runtime: true })

fn shared_year(happenings: [(Int, Happening)]) -> Scenario {
  Scenario { ..year_of(happenings), shares_updates: true }
}

fn bundle(hold: Hold) -> Option { Option { ..option_with(:bundled, :bundled), hold } }

fn days_of(year: Scenario, option: Option) -> List<Int> {
  plan(year, option).filter_map(it => it?.day)
}

fn payers_of(year: Scenario, option: Option) -> List<Size> {
  plan(year, option).filter_map(it => it?.payer)
}

test "only work is planned, and only if updates are shared" {
  year = shared_year([(5, :away(3)), (5, :fix(toolkit)), (5, renewal), (20, :fix(codec))])
  option = option_with(:system, :bundled)
  expect plan(year, option).map(it => it is not none) == [false, false, false, true]
  expect days_of(Scenario { ..year, shares_updates: false }, option) == []
  expect plan(shared_year([]), option) == []
}

test "a release ships on its day while she's away, and a fix waits for her" {
  year = shared_year([(0, :away(20)), (5, :fix(codec)), (10, :release)])
  expect days_of(year, bundle(90)) == [22, 10]
}

test "a fix is held for a release that's at most the hold after it's ready, unless it's critical" {
  var year = shared_year([(5, :fix(codec)), (30, :release), (17, :release), (6, :release)])
  expect days_of(year, bundle(9))[0] == 7
  expect plan(year, bundle(each(10, 90)))[0]
    == Shipment { day: 17, days_held: 10, payer: 2, is_payer: false, events: 2 }
  year.events[0].is_critical = true
  expect days_of(year, bundle(90))[0] == 7
}

test "a move waits for any later release, unless its upgrade breaks a library" {
  year = shared_year([(0, renewal), (364, :release), (363, renewal)])
  expect days_of(year, option_with(:runtime, :bundled)) == [364, 364, 365]
  expect days_of(year, Option { ..option_with(:runtime, :system), hold: 90 }) == [2, 364, 365]
}

test "held work leaves early with whatever ships first" {
  var year = shared_year([(5, :fix(codec)), (10, :fix(codec)), (11, :fix(codec)), (40, :release)])
  year.events[1].is_critical = true
  expect days_of(year, bundle(90)) == [12, 12, 40, 40]
}

test "a release pays, or else the earliest event, and between equals the one added first" {
  var year = shared_year([(5, :fix(codec)), (9, :release), (9, :release)])
  year.events[1].id = 99
  expect payers_of(year, bundle(2)) == [1, 1, 1]

  year = shared_year([(0, :away(20)), (8, :fix(codec)), (5, :fix(codec)), (5, :fix(toolkit))])
  year.events[2].id = 99
  expect payers_of(year, bundle(0)) == [2, 2, 2]
}
