import json
import random
import test_tabs { BoundingBox, BrowserTab, css, open_tab }
import ../example
import ../helpers { begin_event, dated_marks, dated_waits, scores }
import ../rules/calendar
import ../rules/packaging { Letter }
import ../rules/scenario { Upgrade }
import ../rules/study { Study }

with test_tabs

test "the chart shows each event, and each option's rebuilds and waits" {
  tab = open_tab("/")
  expect tab.texts(css(".heading small")) == ["4", "8", "2", "1"]
  expect tab.texts(css(".marker.fix")).join(" ") == "4 5 2 3 4 5 6 2"
  expect tab.texts(css(".option-a .wait")).join(" ") == "5 5 4 5 5 5 5 4 5 5"
  expect tab.texts(css(".option-b .wait")).join(" ") == "2 2 2 2 9 2 2 2"
  expect tab.texts(css(".option-c .wait")).join(" ") == "8 8 8 3 8 8 8 8"
  expect ["a", "b", "c"].map(it => tab.count(css(".option-{it} .rebuild"))) == [6, 12, 6]
}

test "a marker and its wait are drawn at their date, and to scale" {
  tab = open_tab("/")
  year = tab.bounding_box(css("#months"))
  day_width = year.width / 365.0
  august_2 = year.x + 213.0 * day_width
  marker = tab.bounding_box("Fix to TLS, Aug 2")
  bar = tab.bounding_box(css(".option-b .wait", text: "9"))
  expect (marker.x + marker.width / 2.0 - august_2).abs() < 0.5
  expect (bar.x - august_2).abs() < 0.5 and (bar.width - 9.0 * day_width).abs() < 0.5
}

fn are_apart(one: BoundingBox, other: BoundingBox) -> Bool {
  max(one.x, other.x) >= min(one.x + one.width, other.x + other.width)
    or max(one.y, other.y) >= min(one.y + one.height, other.y + other.height)
}

fn widened(box: BoundingBox, by: F64) -> BoundingBox {
  BoundingBox { ..box, x: box.x - by / 2.0, width: box.width + by }
}

// Two numbers on a line need about a digit's width between them, and bars and marks a sliver.
fn expect_all_readable(tab: BrowserTab) {
  boxes = tab.bounding_boxes(css(".effects .wait small")).map(box => widened(box, 6.0))
    + tab.bounding_boxes(css(".effects .wait, .effects .rebuild")).map(box => widened(box, 2.0))
  for at, box in boxes {
    expect (box, boxes[..at].first_where(other => not are_apart(box, other))) == (box, none)
  }
}

fn in_march(dated: [Text]) -> List<Text> { dated.filter(it => it.starts_with("Mar")) }

test "with sharing off, fixes that are days apart, or on one day, have a wait and a mark each" {
  set_time_limit(120s)
  tab = open_tab("/")
  tab.resize(each(1366, 390), 800)
  begin_event(tab, "Urgent fix")
  tab.type("Month", "Mar")
  for date in [15, 12] {
    tab.type("Day", "{date}")
    tab.click("Save")
    expect scores(tab) == ["58.2", "62.3", "57.2"]
    for (letter, days) in [(Letter.a, 5), (:b, 2), (:c, 8)] {
      expect in_march(dated_waits(tab, letter)) == ["Mar 12: {days}", "Mar {date}: {days}"]
    }

    expect in_march(dated_marks(tab, :b)) == ["Mar 12", "Mar {date}"]
    expect_all_readable(tab)
    tab.click("Fix to UI toolkit, Mar {date}")
  }
}

test "with sharing off, a long wait doesn't run into the one that starts during it" {
  set_time_limit(120s)
  tab = open_tab("/")
  tab.click("Sketch a year")
  tab.type("How many urgent fixes?", "36")
  tab.click("Replace the year")
  waits = dated_waits(tab, :b)
  expect waits.has("Jul 27: 15") and waits.has("Aug 6: 5")
  expect_all_readable(tab)
}

// Events bunch up at both ends of the year and in its middle, and waits have one to three digits.
fn crowded_study(seed: Int) -> Study {
  var rng = random.new(seed), given = example.first_study()
  given.scenario.shares_updates = seed % 2 == 1
  given.scenario.estimates.system_delay = [1, 5, 12, 120][rng.below(4)]
  given.scenario.estimates.runtime_delay = 1 + rng.below(12)
  given.option(:b).hold = [0, 13, 90][rng.below(3)]
  for _ in 0..30 {
    day = [0, 190, 325][rng.below(3)] + rng.below(40)
    library = 1 + rng.below(6)
    match rng.below(8) {
      0 => given.scenario.add_event(day, :release)
      1 => given.scenario.add_event(day, :upgrade(Upgrade {
        changed: [library],
        renews_runtime: true,
      }))
      else => given.scenario.add_event(day, :fix(library), is_critical: rng.below(3) == 0)
    }
  }

  given
}

fn expect_drawn_clearly(tab: BrowserTab, given: Study, width: Int) {
  tab.resize(width, 800)
  tab.store(:local, "study", json.encode(given))
  expect not tab.overflows_horizontally(css("html"))
  expect_all_readable(tab)
  for outcome in given.outcomes() {
    letter = outcome.option.letter
    waits = outcome.lines.map(it => (Int(it.event.day), it.amount(:waiting) / 10))
    expect dated_waits(tab, letter).sorted()
      == waits.filter(it => it.1 > 0).map(it => "{calendar.label(it.0)}: {it.1}").sorted()

    rebuilds = outcome.lines.filter(it => it.amount(:rebuilds) > 0).map(it => it.event.day)
    expect tab.count(css(".option-{letter.name} .rebuild")) == rebuilds.size
    if not given.scenario.shares_updates {
      expect dated_marks(tab, letter) == rebuilds.sorted().map(it => calendar.label(it))
    }
  }
}

// The year is at its narrowest in a window of 760.
test "in any year and at any width, every wait and rebuild is drawn, and is clear of the others" {
  set_time_limit(5m)
  tab = open_tab("/")
  for seed in 0..12 {
    expect_drawn_clearly(tab, crowded_study(seed), [760, 320, 1920][seed % 3])
  }

  // This one has critical fixes a day or less apart, and a run of fixes that one release carries.
  var given = example.first_study()
  given.scenario.shares_updates = true
  given.option(:b).hold = 90
  for day in [0, 0, 1, 2, 2, 8, 14, 100, 101, 101, 361, 362, 363, 363, 364] {
    given.scenario.add_event(day, :fix(3), is_critical: true)
  }

  for day in 240..252 { given.scenario.add_event(day, :fix(3)) }
  for width in [360, 760, 1280] {
    expect_drawn_clearly(tab, given, width)
    expect tab.count(css(".effects .rebuild, .effects .wait small")) > 100
  }
}
