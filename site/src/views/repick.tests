// The note and the warning that come once a weight has left a ticked hold behind.
import json
import random
import test_tabs { BrowserTab, css, open_tab, wait }
import ../example
import ../helpers {
  copy_option, costs, enter, hold_and_score, hold_of, open_ticked, scores, set_waiting_budget,
  warning,
}
import ../rules/measures { Measure }
import ../rules/study { Study }
import ../wording

with test_tabs

test "a weight leaves a picked hold and its costs alone, and she can have it picked again" {
  set_time_limit(120s)
  tab = open_ticked()
  before = tab.texts(css(".cost b"))
  tab.type("Waiting weight", "30")
  expect tab.count(css(".overdue p")) == 0
  tab.type("Waiting weight", "0")
  expect hold_and_score(tab, :b) == "0: 67.1" and tab.texts(css(".cost b")) == before
  expect tab.texts(css(".overdue p"))
    == ["At these weights, another hold is best for B. Moving a weight never changes a hold."]

  // The fix of May 28 is ready 86 days before the next release.
  tab.click("Pick again")
  expect hold_of(tab, :b) == "86" and tab.count(css(".overdue p")) == 0
  tab.click("Undo")
  expect hold_and_score(tab, :b) == "0: 67.1" and tab.value("Waiting weight") == "0"
  set_waiting_budget(tab, 61)
  expect hold_of(tab, :b) == "86" and tab.count(css(".overdue p")) == 0
}

test "the verdict warns that picking again would change the winner, and its button does that" {
  set_time_limit(120s)
  tab = open_ticked(has_c: false)
  tab.type("Waiting weight", "0")
  for _ in 0..2 {
    expect tab.is_visible("System libraries wins")
    expect hold_of(tab, :b) == "0" and costs(tab, :b) == "12 40 1,224 23"
    expect scores(tab) == ["43.3", "67.1"]
    expect warning(tab) == ["Bundle everything would win if the holds were picked again."]
    expect tab.has_text(css(".margin"), "another hold is best for B.")

    tab.click(css(".verdict button", text: "Pick again"))
    expect hold_of(tab, :b) == "86" and costs(tab, :b) == "5 29.5 510 344"
    expect scores(tab) == ["43.3", "38.0"]
    expect tab.is_visible("Bundle everything wins") and warning(tab) == []
    expect tab.count(css(".verdict button")) == 0
    tab.click("Undo")
  }

  enter(tab, "Name of option B", "Static")
  expect warning(tab) == ["Static would win if the holds were picked again."]
}

test "the verdict warns of a tie between copies, and one Undo takes back both picks" {
  set_time_limit(120s)
  tab = open_ticked(has_c: false)
  copy_option(tab, :b)
  tab.type("Waiting weight", "0")
  tie: Text =
    "Bundle everything and Bundle everything (C) would tie if the holds were picked again."
  expect warning(tab) == [tie]

  tab.click(css(".verdict button"))
  expect hold_and_score(tab, :b) == "86: 38.0" and hold_and_score(tab, :c) == "86: 38.0"
  expect tab.texts(css(".place")) == ["3rd", "Tied first", "Tied first"]
  tab.click("Undo")
  expect hold_of(tab, :b) == "0" and hold_of(tab, :c) == "0" and warning(tab) == [tie]
}

test "the verdict has no warning if the same option would win" {
  set_time_limit(120s)
  (has_c, weight, headline) =
    each((false, 1, "System libraries wins"), (true, 0, "Shared runtime wins"))
  tab = open_ticked(has_c: has_c)
  tab.type("Waiting weight", "{weight}")
  expect tab.is_visible(headline) and warning(tab) == [] and tab.count(css(".verdict button")) == 0
  if not has_c { expect scores(tab) == ["43.7", "66.8"] }

  tab.click("Pick again")
  expect tab.is_visible(headline)
  if not has_c { expect scores(tab) == ["43.7", "44.3"] }
}

test "the warning is in sight on a small laptop, wherever the margin is scrolled to" {
  set_time_limit(120s)
  tab = open_ticked(has_c: false)
  tab.resize(1366, 650)
  tab.type("Waiting weight", "0")
  for scrolled in [0.0, 900.0] {
    tab.reload()
    tab.scroll_by(css(".margin"), 0.0, scrolled)
    wait(1s)
    top = max(tab.bounding_box(css(".margin")).y, 0.0)
    for part in ["p", "button"] {
      box = tab.bounding_box(css(".verdict .repick {part}"))
      expect top <= box.y and box.y + box.height <= 650.0
    }
  }
}

// The names on the plates that are stamped as winning or tying.
fn stamped(tab: BrowserTab) -> List<Text> {
  var names = List<Text>()
  places = tab.texts(css(".plate .place"))
  for at, name in tab.texts(css(".plate h3")) {
    if places[at] == "Winner" or places[at] == "Tied first" { names.push(name) }
  }

  names
}

// Copies tie unless their holds differ, and a limit on waits rules out some holds.
fn drawn_study(seed: Int) -> Study {
  var rng = random.new(seed), given = example.first_study()
  given.scenario.shares_updates = rng.below(8) > 0
  for _ in 0..rng.below(3) { given.add_option(copy given.option(:b)) }
  if rng.below(3) > 0 { given.remove_option(:c) }
  if rng.below(3) == 0 { given.remove_option(:a) }
  for edit option in given.options {
    (option.hold, option.wants_best_hold) = ([0, 13, 86][rng.below(3)], rng.below(4) > 0)
  }

  for measure in Measure.all { given.weights.set(measure, [0, 1, 20, 100][rng.below(4)]) }
  given.requirements.wait_days.is_on = rng.below(3) == 0
  given.requirements.wait_days.most = 21
  given
}

test "the verdict warns just when picking again changes who wins, and names who then does" {
  set_time_limit(5m)
  tab = open_tab("/")
  var warnings = List<Text>(), quiet_picks = 0
  for seed in 0..40 {
    tab.store(:local, "study", json.encode(drawn_study(seed)))
    (before, said) = (stamped(tab), warning(tab))
    if tab.count(css(".overdue button")) > 0 {
      tab.click(css(".overdue button"))
      if said.is_empty() { quiet_picks += 1 }
    }

    after = stamped(tab)
    verb = if after.size == 1 { "win" } else { "tie" }
    foretold: Text = "{wording.listed(after)} would {verb} if the holds were picked again."
    expect (seed, said) == (seed, if after == before { List<Text>() } else { [foretold] })
    expect warning(tab) == []
    warnings += said
  }

  expect quiet_picks > 0
  for words in ["would win", "would tie"] { expect warnings.any(it => it.contains(words)) }
}

test "the page says that bands are for the present holds, while a box is ticked and sharing is on" {
  set_time_limit(120s)
  note = "Bands and tipping points are for the present holds."
  tab = open_ticked(has_c: false)
  for box in ["Share updates", "Best hold for B"] {
    expect tab.has_text(css(".margin"), note)
    tab.click(box)
    expect not tab.has_text(css(".margin"), note) and tab.count(css(".repick")) == 0
    tab.click(box)
  }
}

// System libraries wins throughout. Waiting at 1 brings the note, and at 0 the warning too.
test "no offer shifts the slider that she's moving, or spills over, however long it is" {
  set_time_limit(5m)
  (width, copies) = (each(1366, 390), each(0, 4))
  var given = example.first_study().with_weight(:waiting, 0)
  given.scenario.shares_updates = true
  given.remove_option(:c)
  given.option(:b).wants_best_hold = true
  if copies > 0 {
    given.option(:b).name = "Bundle everything in one large container"
  }

  for _ in 0..copies { given.add_option(copy given.option(:b)) }

  tab = open_tab("/")
  tab.resize(width, 650)
  tab.store(:local, "study", json.encode(given))
  for part in [".verdict", ".overdue"] {
    (room, text) = (tab.bounding_box(css(part)), tab.bounding_box(css("{part} .offer p")))
    expect text.y + text.height <= room.y + room.height + 0.5
  }

  tab.scroll_by(css("html"), 0.0, tab.bounding_box("Waiting weight").y - 300.0)
  if width > 390 { tab.scroll_by(css(".margin"), 0.0, 900.0) }
  wait(1s)
  tab.point_at("Waiting weight", 6.0, 10.0)
  tab.pointer_down()
  track = tab.bounding_box("Waiting weight")
  heights = [".standings", ".overdue"].map(it => tab.bounding_box(css(it)).height)
  for (setting, offers) in [(1, 1), (30, 0), (0, 2)] {
    tab.point_at("Waiting weight", 6.0 + (track.width - 12.0) * F64(setting) / 100.0, 10.0)
    expect tab.value("Waiting weight") == "{setting}" and tab.count(css(".offer")) == offers
    expect [".standings", ".overdue"].map(it => tab.bounding_box(css(it)).height) == heights

    // With the long names, the tipping points above it wrap differently from weight to weight.
    if copies == 0 { expect tab.bounding_box("Waiting weight") == track }
  }
}
