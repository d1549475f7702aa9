import ./fixtures { codec, option_with, toolkit, year_of }
import ./scenario { Happening }

// The tenths of rebuilds, labor, download and waiting.
fn costs(option: Option, happenings: [(Int, Happening)]) -> List<Int> {
  found = totals(run_year(year_of(happenings), option))
  Measure.all.map(measure => found.get(measure))
}

fn upgrade_of(changed: [Int], renews_runtime: Bool = false) -> Happening {
  :upgrade(Upgrade { changed, renews_runtime })
}

test "an empty year costs nothing, and nor does time away" {
  expect costs(option_with(:bundled, :system), []) == [0, 0, 0, 0]
  expect costs(option_with(:bundled, :system), [(5, :away(30))]) == [0, 0, 0, 0]
}

test "a release costs more for each bundled library, and nobody waits for it" {
  expect costs(option_with(:system, :system), [(5, :release)]) == [30, 45, 50, 0]
  expect costs(option_with(:bundled, :bundled), [(5, :release)]) == [30, 53, 325, 0]
}

test "a fix is shipped by whoever supplies the library" {
  expect costs(option_with(:bundled, :system), [(5, :fix(toolkit))]) == [30, 56, 250, 30]
  expect costs(option_with(:runtime, :bundled), [(5, :fix(toolkit))]) == [0, 0, 400, 50]
  expect costs(option_with(:bundled, :system), [(5, :fix(codec))]) == [0, 0, 150, 90]
}

test "time away delays only the fixes that the maintainer ships" {
  year: List<(Int, Happening)> = [(0, :away(20)), (5, :fix(toolkit))]
  expect costs(option_with(:bundled, :system), year) == [30, 56, 250, 180]
  expect costs(option_with(:system, :system), year) == [0, 0, 400, 90]
}

test "an upgrade breaks only what comes from the system" {
  expect costs(option_with(:bundled, :system), [(5, upgrade_of([toolkit]))]) == [0, 7, 0, 0]
  expect costs(option_with(:runtime, :system), [(5, upgrade_of([toolkit]))]) == [0, 7, 0, 0]
  expect costs(option_with(:system, :system), [(5, upgrade_of([toolkit]))]) == [30, 112, 50, 30]
}

test "a renewed runtime costs only the options that use it, and nobody waits" {
  renewal = upgrade_of([], renews_runtime: true)
  expect costs(option_with(:bundled, :system), [(5, renewal)]) == [0, 7, 0, 0]
  expect costs(option_with(:runtime, :system), [(5, renewal)]) == [30, 92, 3050, 0]
}

test "one rebuild covers everything that an upgrade changes" {
  both = upgrade_of([toolkit, codec], renews_runtime: true)
  expect costs(option_with(:system, :system), [(5, both)]) == [30, 137, 50, 30]
  expect costs(option_with(:runtime, :system), [(5, both)]) == [30, 117, 3050, 30]
}

test "each update's download is rounded up to a tenth of a megabyte" {
  // The package is 25 MB, so these come to 0.25, 0.5, 8.25 and 24.75 MB.
  for (update_share, tenths) in [(1, 3), (2, 5), (33, 83), (99, 248)] {
    option = Option { ..option_with(:system, :bundled), update_share }
    expect costs(option, [(5, :release)])[2] == tenths
    expect costs(option, [(5, :release), (5, :fix(codec))])[2] == 2 * tenths
  }

  // Rounding 0.01 MB to the nearest tenth would make it free.
  expect Charge.package_update(1, 1).amount(:download) == 1
}
