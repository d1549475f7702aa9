import json
import random
import test_tabs { BrowserTab, css, open_tab, role }
import ../example
import ../helpers { begin_event }

with test_tabs

fn cost(tab: BrowserTab, measure: Str) -> List<Text> { tab.texts(css(".cost.{measure} b")) }

test "a new fix reaches every option" {
  tab = open_tab("/")
  begin_event(tab, "Urgent fix")
  tab.type("Library to fix", "PDF renderer")
  tab.click("Save")
  expect tab.is_visible("Fix to PDF renderer, Jul 1")
  expect cost(tab, "rebuilds") == ["18", "13", "7"]
  expect cost(tab, "waiting") == ["53", "25", "62"]
}

test "an upgrade costs what it's said to change" {
  tab = open_tab("/")
  tab.click("System upgrade, Apr 22")
  for box in ["UI toolkit", "Database", "The shared runtime gets a new version too"] {
    tab.click(role(:checkbox, box))
  }

  tab.click("Save")
  expect cost(tab, "labor") == ["20.5", "40", "24"]
}

test "time away can be lengthened, but not to nonsense, and can be removed" {
  tab = open_tab("/")
  tab.click("Away for 14 days, Jul 26")
  for typed in ["", "400", "20"] {
    expect cost(tab, "waiting") == ["48", "23", "59"]
    tab.type(css("dialog input"), typed)
    tab.click("Save")
  }

  expect cost(tab, "waiting") == ["48", "29", "59"]
  tab.click("Away for 20 days, Jul 26")
  tab.click("Remove")
  expect cost(tab, "waiting") == ["48", "16", "59"]
}

test "the 31st becomes the last day of a shorter month" {
  tab = open_tab("/")
  begin_event(tab, "Release")
  tab.type("Day", "31")
  tab.type("Month", "Feb")
  tab.click("Save")
  expect tab.is_visible("Release, Feb 28")
}

test "a form that's abandoned leaves nothing behind" {
  tab = open_tab("/")
  tab.click("Release, Feb 9")
  tab.type("Month", "Dec")
  tab.press("escape")
  expect tab.is_disabled("Undo")
  tab.click("Release, Feb 9")
  expect tab.value("Month") == "february"
}

test "saving an event untouched changes nothing" {
  tab = open_tab("/")
  for marker in [
    "Release, Feb 9",
    "Fix to TLS, Aug 2",
    "System upgrade, Oct 14",
    "Away for 14 days, Jul 26",
  ] {
    tab.click(marker)
    tab.click("Save")
  }

  expect tab.is_disabled("Undo")
}

// The time away gets the id of the fix that was removed.
test "a form that was left open spares the event that another tab has added since" {
  set_time_limit(120s)
  (first, second) = (open_tab("/"), open_tab("/"))
  first.click("Fix to Media codecs, Dec 10")
  second.click("Fix to Media codecs, Dec 10")
  second.click("Remove")
  begin_event(second, "Time away")
  second.click("Save")

  first.click(each("Save", "Remove"))
  expect second.is_visible("Away for 7 days, Jul 1")
  expect first.screen().contains("Nothing was changed.")
}

fn shown_date(tab: BrowserTab) -> Text { "{tab.value("Month")} {tab.value("Day")}" }

test "the day outlasts a shorter month on the way, but not a save" {
  set_time_limit(120s)
  tab = open_tab("/")
  tab.click("Fix to Media codecs, May 28")
  tab.type("Day", "31")
  tab.click("Save")

  tab.click("Fix to Media codecs, May 31")
  for date in ["june 30", "july 31"] {
    tab.press_in("Month", "down")
    expect shown_date(tab) == date
  }

  tab.click("Save")
  tab.click("Fix to Media codecs, Jul 31")
  tab.type("Month", "Feb")
  expect shown_date(tab) == "february 28"
  tab.click("Save")
  tab.click("Fix to Media codecs, Feb 28")
  tab.type("Month", "Mar")
  expect shown_date(tab) == "march 28"
}

test "after any choices, the form shows and saves her own day, or the last of a shorter month" {
  set_time_limit(5m)
  tab = open_tab("/")
  var rng = random.new(1)
  for _ in 0..12 {
    var month = Month.all[rng.below(12)], given = example.first_study()
    var hers = month.length - rng.below(2)
    given.scenario.events.clear()
    given.scenario.add_event(month.first_day() + hers - 1, :release)
    tab.store(:local, "study", json.encode(given))
    tab.click(css(".marker"))
    for _ in 0..6 {
      if rng.below(4) > 0 {
        month = Month.all[rng.below(12)]
        tab.type("Month", month.label)
      } else {
        // A select reports only a choice that differs from what it shows.
        others = [1, month.length - 1, month.length].filter(it => it != min(hers, month.length))
        hers = others[rng.below(others.size)]
        tab.type("Day", "{hers}")
      }

      expect shown_date(tab) == "{month.name} {min(hers, month.length)}"
    }

    tab.click("Save")
    expect tab.name_of(css(".marker")) == "Release, {month.label} {min(hers, month.length)}"
  }
}
