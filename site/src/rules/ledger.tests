import ./fixtures { Diary, Few, codec, option_with, toolkit, year_from, year_of }
import ./scenario { Happening }

// The tenths of rebuilds, labor, download and waiting.
fn costs(option: Option, happenings: [(Int, Happening)]) -> List<Int> {
  found = totals(run_year(year_of(happenings), option))
  Measure.all.map(measure => found.get(measure))
}

fn upgrade_of(changed: [Int], renews_runtime: Bool = false) -> Happening {
  :upgrade(Upgrade { changed, renews_runtime })
}

test "an empty year costs nothing, and nor does time away" {
  expect costs(option_with(:bundled, :system), []) == [0, 0, 0, 0]
  expect costs(option_with(:bundled, :system), [(5, :away(30))]) == [0, 0, 0, 0]
}

test "a release costs more for each bundled library, and nobody waits for it" {
  expect costs(option_with(:system, :system), [(5, :release)]) == [30, 45, 50, 0]
  expect costs(option_with(:bundled, :bundled), [(5, :release)]) == [30, 53, 325, 0]
}

test "a fix is shipped by whoever supplies the library" {
  expect costs(option_with(:bundled, :system), [(5, :fix(toolkit))]) == [30, 56, 250, 30]
  expect costs(option_with(:runtime, :bundled), [(5, :fix(toolkit))]) == [0, 0, 400, 50]
  expect costs(option_with(:bundled, :system), [(5, :fix(codec))]) == [0, 0, 150, 90]
}

test "time away delays only the fixes that the maintainer ships" {
  year: List<(Int, Happening)> = [(0, :away(20)), (5, :fix(toolkit))]
  expect costs(option_with(:bundled, :system), year) == [30, 56, 250, 180]
  expect costs(option_with(:system, :system), year) == [0, 0, 400, 90]
}

test "an upgrade breaks only what comes from the system" {
  expect costs(option_with(:bundled, :system), [(5, upgrade_of([toolkit]))]) == [0, 7, 0, 0]
  expect costs(option_with(:runtime, :system), [(5, upgrade_of([toolkit]))]) == [0, 7, 0, 0]
  expect costs(option_with(:system, :system), [(5, upgrade_of([toolkit]))]) == [30, 112, 50, 30]
}

test "a renewed runtime costs only the options that use it, and nobody waits" {
  renewal = upgrade_of([], renews_runtime: true)
  expect costs(option_with(:bundled, :system), [(5, renewal)]) == [0, 7, 0, 0]
  expect costs(option_with(:runtime, :system), [(5, renewal)]) == [30, 92, 3050, 0]
}

test "one rebuild covers everything that an upgrade changes" {
  both = upgrade_of([toolkit, codec], renews_runtime: true)
  expect costs(option_with(:system, :system), [(5, both)]) == [30, 137, 50, 30]
  expect costs(option_with(:runtime, :system), [(5, both)]) == [30, 117, 3050, 30]
}

test "each update's download is rounded up to a tenth of a megabyte" {
  // The package is 25 MB, so these come to 0.25, 0.5, 8.25 and 24.75 MB.
  for (update_share, tenths) in [(1, 3), (2, 5), (33, 83), (99, 248)] {
    option = Option { ..option_with(:system, :bundled), update_share }
    expect costs(option, [(5, :release)])[2] == tenths
    expect costs(option, [(5, :release), (5, :fix(codec))])[2] == 2 * tenths
  }

  // Rounding 0.01 MB to the nearest tenth would make it free.
  expect Charge.package_update(1, 1).amount(:download) == 1
}

data Draw { diary: Diary, sources: (Source, Source), hold: Few, is_slow: Bool }

fn Draw.year(self) -> Scenario {
  var year = year_from(@diary, toolkit)
  year.estimates.response = if @is_slow { 4 } else { 1 }
  year
}

fn Draw.option(self) -> Option {
  Option { ..option_with(@sources.0, @sources.1), hold: @hold }
}

fn figures(line: Line) -> List<Int> { Measure.all.map(measure => line.amount(measure)) }

data Job { at: Int, event: Event, ready: Int, due: Int }

// The work is whatever rebuilds with sharing off, and a move is an upgrade that nobody waits for.
fn plain_jobs(year: Scenario, option: Option) -> List<Job> {
  var jobs = List<Job>()
  for at, line in run_year(year, option) {
    if line.amount(:rebuilds) == 0 { continue }
    event = line.event
    var ready: Int = event.day
    var to_do: Int = if event.what is :release { 0 } else { year.estimates.response }
    while to_do > 0 {
      if not year.events.any(it => it.what is :away(days) and it.day <= ready < it.day + days) {
        to_do -= 1
      }

      ready += 1
    }

    releases = year.events.filter(it => it.what is :release and it.day >= ready)
    next = releases.map(it => Int(it.day)).min() else ready
    is_held = match event.what {
      :fix(_) => not event.is_critical and next <= ready + option.hold
      else => line.amount(:waiting) == 0
    }

    jobs.push(Job { at, event, ready, due: if is_held { next } else { ready } })
  }

  jobs
}

// Lives through the days one by one, and amends the figures that sharing off gives.
fn plain_sharing(year: Scenario, option: Option) -> List<(List<Int>, Shipment?)> {
  var rows: List<(List<Int>, Shipment?)> = run_year(year, option).map(it => (figures(it), none))
  var jobs = plain_jobs(year, option)
  for day in 0..730 {
    if not jobs.any(job => job.due == day) { continue }
    aboard = jobs.filter(job => job.ready <= day).sorted_by(job => job.event.day)
    jobs.retain(job => job.ready > day)
    payer = aboard.first_where(job => job.event.what is :release)?.at else aboard[0].at
    for job in aboard {
      edit row = rows[job.at]
      is_payer = job.at == payer
      row.1 = Shipment { day, days_held: day - job.ready, payer, is_payer, events: aboard.size }
      if row.0[3] > 0 { row.0[3] = (day - job.event.day + option.publishing) * 10 }
      if not is_payer {
        // An update is three builds of 1.5 hours, and half of the package.
        row.0[0] -= 30
        row.0[1] -= 45
        row.0[2] -= option.package_size(year) * 5
      }
    }
  }

  rows
}

test "shared updates cost what a plain run through the days says" (draw: Draw) {
  lines = run_year(Scenario { ..draw.year(), shares_updates: true }, draw.option())
  expect lines.map(it => (figures(it), it.shipment)) == plain_sharing(draw.year(), draw.option())
}

test "with sharing off, a hold and a critical mark change nothing" (draw: Draw) {
  var unmarked = draw.year()
  for edit event in unmarked.events { event.is_critical = false }
  expect run_year(draw.year(), draw.option()).map(figures)
    == run_year(unmarked, Option { ..draw.option(), hold: 0 }).map(figures)
}
