import json
import test_tabs { css, open_tab, role, wait }
import ./example
import ./helpers { costs, move_library, scores }
import ./rules/measures { Measure }
import ./rules/scenario { Upgrade, max_events, max_libraries }
import ./rules/study { Study }

with test_tabs

test "the first visit draws the three usual options" {
  tab = open_tab("/")
  expect tab.texts(css(".plate h3")) == ["System libraries", "Bundle everything", "Shared runtime"]
  expect ["a", "b", "c"].map(it => tab.count(css(".option-{it} .library.bundled"))) == [0, 6, 1]
  expect tab.count(css(".option-a .library.system")) == 6
  expect tab.count(css(".option-c .library.runtime")) == 5
  expect tab.texts(css(".option-b .housing small"))[..2] == ["102 MB, fixed by you", "Not fitted"]
  expect tab.texts(css(".option-c .housing small"))[1] == "420 MB, fixed upstream"
  expect tab.texts(css(".option-c .callout small"))[..3] == ["18 MB", "38 MB", "24 MB"]
}

test "README.md's example runs as it's shown, and can be undone and redone by the keys" {
  set_time_limit(120s)
  tab = open_tab("/")
  expect tab.is_visible("Shared runtime wins")
  tab.click("Offline install")
  expect tab.texts(css(".place")) == ["Ruled out", "Winner", "Ruled out"]
  expect tab.is_visible("Bundle everything wins")
  expect tab.is_visible(
    "No offline install: the system has to fetch Media codecs and PDF renderer."
  )

  for library in ["Media codecs", "PDF renderer"] { move_library(tab, library, :a, "bundled") }
  expect tab.texts(css(".place")) == ["2nd", "Winner", "Ruled out"]
  expect costs(tab, :a) == "24 33 450 41" and scores(tab)[..2] == ["61.5", "57.9"]
  expect tab.texts(css(".verdict > *"))
    == ["Bundle everything wins", "It leads System libraries by 3.6 points."]
  expect tab.texts(css(".weight-download li")) == ["Up 9, at 34: System libraries wins"]
  expect tab.texts(css(".weight-labor li"))
    == ["Up 38, at 78: System libraries and Bundle everything tie"]

  for _ in 0..2 { tab.press("ctrl+z") }
  expect costs(tab, :a) == "18 28 186 48" and tab.texts(css(".place"))[0] == "Ruled out"
  for _ in 0..2 { tab.press("ctrl+shift+z") }
  expect scores(tab)[0] == "61.5" and tab.is_disabled("Redo")
}

test "the page fits a phone, a tablet and a laptop" {
  tab = open_tab("/")
  for width in [360, 800, 1200] {
    tab.resize(width, 800)
    expect not tab.overflows_horizontally(css("html"))
    expect Set.of(tab.bounding_boxes(css(".plate")).map(box => box.y.to_fixed(0))).size == 1
  }
}

test "the contents lead to a chapter" {
  tab = open_tab("/")
  tab.click("2 Year")
  wait(1s)
  expect 0.0 <= tab.bounding_box(css("#chapter-2")).y < 100.0
}

// Every list is full, the estimates are huge, and the maintainer is away all year.
fn largest_study() -> Study {
  var given = example.first_study()
  while given.free_letter() is not none { given.add_option(copy given.options[0]) }
  for edit option in given.options { (option.targets, option.building) = (20, 999.0) }
  for measure in Measure.all {
    given.budgets.set(measure, 1)
    given.weights.set(measure, 100)
  }

  edit year = given.scenario
  year.estimates.response = 90
  while year.libraries.size < max_libraries { year.add_library() }
  for edit library in year.libraries { (library.size, library.porting) = (9999, 999.0) }
  for quarter in 0..=4 { year.add_event(quarter * 90, :away(90)) }
  everything = Upgrade { changed: year.libraries.map(library => library.id), renews_runtime: true }
  while year.events.size < max_events { year.add_event(year.events.size * 3, :upgrade(everything)) }
  given
}

test "the largest study can be shown and changed" {
  set_time_limit(120s)
  tab = open_tab("/")
  tab.store(:local, "study", json.encode(largest_study()))
  expect tab.is_disabled("The year is full") and tab.is_disabled("The list is full")
  expect not tab.overflows_horizontally(css(".plate .result"))
  tab.type("Download weight", "0")
  expect tab.is_visible("Bundle everything wins")
}

// She's back on day 450, and needs 90 more. So all but the four releases ship together.
test "the largest study can share its updates" {
  set_time_limit(120s)
  tab = open_tab("/")
  tab.store(:local, "study", json.encode(largest_study()))
  tab.click("Share updates")
  expect tab.texts(css(".cost.rebuilds b")) == List.filled(6, Text("100"))
  expect tab.texts(css(".effects .several")) == ["102", "8", "102", "102", "102", "102"]
  tab.click(css(".option-a .score"))
  expect tab.is_visible("Ships Jun 25 of the next year, and carries 101 others")
}

// A fix every third day, with nothing to weigh against sparing its update but the limit on waits.
test "a full study can have every hold picked" {
  set_time_limit(120s)
  var given = example.first_study()
  given.options = [copy given.option(:b)]
  given.options[0].wants_best_hold = true
  while given.free_letter() is not none { given.add_option(copy given.options[0]) }
  for at in 0..6 { given.options[at].publishing = at }
  given.weights.waiting = 0
  given.requirements.wait_days.is_on = true
  given.requirements.wait_days.most = 92

  edit year = given.scenario
  while year.libraries.size < max_libraries { year.add_library() }
  year.events.clear()
  year.add_event(359, :release)
  for turn in 0..max_events - 1 { year.add_event(turn * 3, :fix(turn % max_libraries + 1)) }

  tab = open_tab("/")
  tab.store(:local, "study", json.encode(given))
  tab.click("Share updates")
  expect given.options.map(it => tab.value("Hold of {it.letter.label}, in days"))
    == ["90", "87", "87", "87", "84", "84"]
}

test "no cell of a card is cut off, even with the longest names and the largest figures" {
  set_time_limit(5m)
  var given = largest_study()
  given.scenario.events.truncate(25)
  given.scenario.shares_updates = each(false, true)
  for edit library in given.scenario.libraries { library.name = "W".repeat(40) }
  tab = open_tab("/")
  tab.store(:local, "study", json.encode(given))
  tab.click(css(".option-{each("a", "c")} .score"))
  for width in [1280, 360] {
    tab.resize(width, 800)
    for topic in ["Score", "Rebuilds", "Labor", "Download", "Waiting"] {
      tab.click(role(:tab, topic))
      expect not tab.overflows_horizontally(css(".job-card td"))
    }
  }
}

// Their product is more than 64 bits can hold.
test "the largest budgets are scored exactly" {
  var given = example.first_study()
  for measure in Measure.all {
    given.budgets.set(measure, 99_999)
    given.weights.set(measure, 100)
  }

  // The four costs add up to 280, 1,299 and 676.
  tab = open_tab("/")
  tab.store(:local, "study", json.encode(given))
  expect scores(tab) == ["0.1", "0.3", "0.2"]
  expect tab.texts(css(".place")) == ["Winner", "3rd", "2nd"]
}

test "clicking and typing at random breaks nothing" {
  set_time_limit(5m)
  tab = open_tab("/")
  tab.run_random_steps(150)
  tab.reload()
  expect tab.count(css(".alert")) == 0
}
