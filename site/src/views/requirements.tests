import json
import test_tabs { css, open_tab }
import ../example
import ../helpers { enter, move_library }

with test_tabs

test "offline installation rules out two options, and each says why" {
  tab = open_tab("/")
  tab.click("Offline install")
  expect tab.texts(css(".place")) == ["Ruled out", "Winner", "Ruled out"]
  expect tab.texts(css(".standing .letter")) == ["B", "C", "A"]
  expect tab.texts(css(".reasons li")) == [
    "No offline install: the system has to fetch Media codecs and PDF renderer.",
    "No offline install: the shared runtime has to be fetched for UI toolkit, Media codecs, TLS, Image decoder and Database.",
  ]

  // Not even when all the weight is on what the winner does worst.
  for weight in ["Rebuilds", "Labor", "Waiting"] { tab.type("{weight} weight", "0") }
  expect tab.is_visible("Bundle everything wins")
  expect tab.texts(css(".band")) == ["B", "B", "B", "B"]
}

test "bundling what's missing brings an option back" {
  tab = open_tab("/")
  tab.click("Offline install")
  for library in ["Media codecs", "PDF renderer"] {
    expect tab.is_visible(css(".option-a .reasons"))
    move_library(tab, library, :a, "bundled")
  }

  expect not tab.is_visible(css(".option-a .reasons"))
}

test "a limit counts only while it's ticked, and names the event that passes it" {
  tab = open_tab("/")
  enter(tab, "No wait over, in days", "8")
  expect tab.count(css(".reasons")) == 0
  tab.click("No wait over")
  expect tab.texts(css(".reasons li"))
    == ["Fix to TLS, Aug 2: users wait 9 days, and the limit is 8."]
}

test "requirements can rule out everything" {
  tab = open_tab("/")
  for box in ["Sandbox", "No wait over", "Package up to", "Labor up to"] { tab.click(box) }
  expect tab.is_visible("No option wins")
  expect tab.texts(css(".option-c .reasons li"))
    == ["Fix to TLS, Jan 19: users wait 8 days, and the limit is 7. In all, 7 waits are too long."]
  expect tab.texts(css(".option-b .reasons li"))[..3] == [
    "It has no sandbox.",
    "Its package is 102 MB, and the limit is 80.",
    "Its year takes 40 hours, and the limit is 30.",
  ]
}

test "a limit that isn't a number in range is refused" {
  tab = open_tab("/")
  for typed in ["0", "-3", "lots", "", "2.5"] {
    tab.type("Labor up to, in hours", typed)
    tab.press("tab")
    expect tab.value("Labor up to, in hours") == "30" and tab.is_disabled("Undo")
  }
}

test "of several waits that are too long, the longest is named" {
  tab = open_tab("/")
  tab.type("No wait over, in days", "1")
  tab.click("No wait over")
  expect tab.texts(css(".option-b .reasons li"))
    == ["Fix to TLS, Aug 2: users wait 9 days, and the limit is 1. In all, 8 waits are too long."]
}

test "an option that fails in every way shows each reason, on its plate and on its card" {
  var given = example.first_study()
  given.requirements = requirements.Requirements {
    installs_offline: true,
    is_sandboxed: true,
    wait_days: Limit { is_on: true, most: 7 },
    package_megabytes: Limit { is_on: true, most: 17 },
    labor_hours: Limit { is_on: true, most: 20 },
  }

  // The runtime has the toolkit, but not the PDF renderer.
  given.option(:a).move(1, :runtime)
  given.option(:a).move(3, :runtime)
  given.scenario.library(4).stock = :missing

  // A's labor is 9 hours of builds, 2 of checks, 8 of porting and 6 for the new runtime.
  expected: List<Text> = [
    "No offline install: the shared runtime has to be fetched for UI toolkit.",
    "No offline install: the system has to fetch Media codecs.",
    "It won't run: the shared runtime doesn't have PDF renderer.",
    "It won't run: the system doesn't have TLS.",
    "It has no sandbox.",
    "Its package is 18 MB, and the limit is 17.",
    "Its year takes 25 hours, and the limit is 20.",
    "Fix to PDF renderer, Jun 24: users wait 8 days, and the limit is 7.",
  ]

  tab = open_tab("/")
  tab.store(:local, "study", json.encode(given))
  expect tab.texts(css("#plate-a .reasons li")) == expected
  tab.click(css(".option-a .score"))
  expect tab.texts(css(".job-card .reasons li")) == expected
}

test "the three limits share a row, or else each has its own" {
  set_time_limit(120s)
  tab = open_tab("/")
  for width in [1280, 360, 480, 600, 740, 800, 1000, 1125, 1366, 1440, 1920] {
    tab.resize(width, 800)
    rows = Set.of(tab.bounding_boxes(css(".limit")).map(box => box.y.to_fixed(0))).size
    expect (width, rows) == (width, if width < 740 { 3 } else { 1 })
    expect not tab.overflows_horizontally(css(".requirements"))
  }
}
