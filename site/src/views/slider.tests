// Moving a slider by mouse, key or finger: what's shown, what's saved, and what Undo takes back.
import json
import random
import test_tabs { BoundingBox, BrowserTab, css, open_blank_tab, open_tab, wait }
import ../example
import ../helpers { hold_of, open_touch_screen, remove_option, warning }

with test_tabs

test "one drag of a slider is one step to undo" {
  tab = open_tab("/")
  tab.resize(1440, 900)
  track = tab.bounding_box("Labor weight")
  tab.point_at("Labor weight", track.width * 0.5, 10.0)
  tab.pointer_down()
  for part in [0.6, 0.8, 0.995] { tab.point_at("Labor weight", track.width * part, 10.0) }
  tab.pointer_up()
  tab.type("Labor weight", "70")

  tab.click("Undo")
  expect tab.value("Labor weight") == "100"
  tab.press("ctrl+z")
  expect tab.value("Labor weight") == "40" and tab.is_disabled("Undo")
  tab.click("Redo")
  expect tab.value("Labor weight") == "100"
}

// Moves the Labor slider several times without letting go. `part` is where a pointer lands on it.
fn sweep_labor(tab: BrowserTab, means: Str, part: F64) {
  slider = "Labor weight"
  if means != "mouse" and means != "finger" {
    tab.focus(slider)
    tab.key_down(means)
    tab.key_repeat(means)
    return tab.key_up(means)
  }

  x = tab.bounding_box(slider).width * part
  if means == "mouse" {
    tab.point_at(slider, x, 10.0)
    tab.pointer_down()
    tab.point_at(slider, x + 20.0, 10.0)

    // A mouse often strays off the slider before it lets go.
    tab.point_at("Download weight", x + 40.0, 10.0)
    tab.pointer_up()
  } else {
    tab.finger_down(slider, x, 10.0)
    for further in [20.0, 40.0] { tab.finger_move(slider, x + further, 10.0) }
    tab.finger_up()
  }
}

test "each sweep of a slider is one step to undo, whatever it's made with" {
  set_time_limit(120s)
  means = each("mouse", "finger", "right", "left", "up", "pagedown")
  tab = open_blank_tab()
  if means == "finger" { tab.add_touch_screen() }
  tab.resize(1440, 900)
  tab.visit("/")

  sweep_labor(tab, means, 0.5)
  between = tab.value("Labor weight")
  sweep_labor(tab, means, 0.8)
  expect between != "40" and tab.value("Labor weight") != between

  tab.press("ctrl+z")
  expect tab.value("Labor weight") == between
  tab.press("ctrl+z")
  expect tab.value("Labor weight") == "40" and tab.is_disabled("Undo")
}

test "a change in the middle of a sweep, here or in another tab, begins a new step" {
  set_time_limit(120s)
  (tab, slider) = (open_tab("/"), "Labor weight")
  tab.resize(1440, 900)
  width = tab.bounding_box(slider).width
  tab.point_at(slider, width * 0.5, 10.0)
  tab.pointer_down()

  // The keys stay down, since letting one go would end the sweep by itself.
  is_here = each(true, false)
  if is_here {
    for key in ["ctrl", "z"] { tab.key_down(key) }
  } else {
    tab.store(:local, "study", json.encode(example.first_study().with_weight(:labor, 3)))
  }

  // The handle stays under the pointer, so the weight is read from its label.
  between: Text = if is_here { "40" } else { "3" }
  expect tab.texts(css(".weight-labor output")) == [between]
  for part in [0.8, 0.995] { tab.point_at(slider, width * part, 10.0) }
  tab.pointer_up()
  expect tab.value(slider) == "100"
  tab.click("Undo")
  expect tab.value(slider) == between and tab.is_disabled("Undo")
}

// There's nothing to undo, and a tick to redo.
fn open_phone() -> BrowserTab {
  tab = open_touch_screen(390, 800)
  tab.click("Sandbox")
  tab.click("Undo")
  tab
}

fn scroll_to_middle(tab: BrowserTab, slider: Str) -> BoundingBox {
  tab.scroll_by(css("html"), 0.0, tab.bounding_box(slider).y - 400.0)
  wait(1s)
  tab.bounding_box(slider)
}

test "a swipe up from a track only scrolls, and a tap and a sweep are a step each" {
  set_time_limit(120s)
  (tab, slider) = (open_phone(), "Download weight")
  track = scroll_to_middle(tab, slider)
  x = track.width * 0.8
  tab.finger_down(slider, x, 14.0)
  tab.finger_move(slider, x, -100.0)
  tab.finger_up()
  wait(1s)
  expect tab.bounding_box(slider).y < track.y
  expect tab.value(slider) == "25" and tab.is_visible("Shared runtime wins")
  expect tab.is_disabled("Undo") and tab.is_enabled("Redo")
  tab.reload()
  expect tab.value(slider) == "25"

  _ = scroll_to_middle(tab, slider)
  tab.finger_down(slider, x, 14.0)
  tab.finger_up()
  expect tab.value(slider) == "81"
  tab.finger_down(slider, x, 14.0)
  tab.finger_move(slider, track.width * 0.5, 14.0)
  expect tab.texts(css(".weight-download output")) == ["50"]
  tab.finger_up()
  for weight in ["50", "81"] {
    expect tab.value(slider) == weight
    tab.click("Undo")
  }

  expect tab.value(slider) == "25" and tab.is_disabled("Undo")
}

// The save, the sliders, who wins, and whether she can undo and redo.
fn all_she_has(tab: BrowserTab) -> (Text?, List<Text>, List<Text>, Bool, Bool) {
  (
    tab.stored(:local, "study"),
    Measure.all.map(it => tab.value("{it.label} weight")),
    tab.texts(css(".weight output, .verdict > *")),
    tab.is_enabled("Undo"),
    tab.is_enabled("Redo"),
  )
}

// Each is the points that a finger goes through, from where it lands. The browser decides which of
// them scroll.
const strokes: List<List<(F64, F64)>> = [
  [],
  [(0.0, -90.0)],
  [(60.0, 0.0)],
  [(0.0, 90.0)],
  [(-64.0, -64.0)],
  [(-50.0, 20.0)],
  [(20.0, 70.0), (-60.0, 70.0)],
  [(-40.0, 0.0), (-40.0, -90.0)],
  [(6.0, 0.0), (6.0, -90.0)],
  [(63.0, 64.0)],
]

test "any touch on a track either scrolls and changes nothing, or sets the weight in one step" {
  set_time_limit(5m)
  tab = open_phone()
  var rng = random.new(1), steps = List<List<Text>>(), scrolls = 0
  for stroke in strokes + strokes.reversed() {
    slider = "{Measure.all[rng.below(4)].label} weight"
    track = scroll_to_middle(tab, slider)
    before = all_she_has(tab)
    x = 70.0 + rng.float() * (track.width - 140.0)
    tab.finger_down(slider, x, 14.0)
    expect (stroke, all_she_has(tab)) == (stroke, before)

    for (right, down) in stroke { tab.finger_move(slider, x + right, 14.0 + down) }
    tab.finger_up()
    wait(1s)
    after = all_she_has(tab)
    if tab.bounding_box(slider).y != track.y {
      expect (stroke, after) == (stroke, before)
      scrolls += 1
    } else {
      lifted_at = (x + (stroke.last()?.0 else 0.0) - 6.0) * 100.0 / (track.width - 12.0)
      weight = tab.value(slider).to_float() else -9.0
      expect (stroke, (weight - lifted_at).abs() <= 1.0) == (stroke, true)
      expect after.0 != before.0
      steps.push(before.1)
    }
  }

  expect scrolls >= 8 and steps.size >= 8
  for weights in reverse steps {
    tab.click("Undo")
    expect all_she_has(tab).1 == weights
  }

  expect tab.is_disabled("Undo")
}

test "a sweep shows who'd win as it goes, and leaves nothing behind if it's interrupted" {
  set_time_limit(120s)
  (tab, slider) = (open_phone(), "Download weight")
  track = scroll_to_middle(tab, slider)
  before = all_she_has(tab)
  tab.finger_down(slider, track.width * 0.25, 14.0)
  tab.finger_move(slider, track.width * 0.8, 14.0)
  expect tab.is_visible("System libraries wins")
  tab.cancel_touch()
  expect all_she_has(tab) == before

  tab.press_in(slider, "right")
  tab.reload()
  expect tab.value(slider) == "26"
}

fn saved_waiting(tab: BrowserTab) -> Int? {
  saved = try study.parse(try tab.stored(:local, "study"))
  saved.weights.waiting
}

test "a sweep brings the warning as it goes, and picks no hold even when the finger lifts" {
  set_time_limit(120s)
  (tab, slider) = (open_touch_screen(390, 800), "Waiting weight")
  remove_option(tab, :c)
  for box in ["Share updates", "Best hold for B"] { tab.click(box) }
  expected: List<Text> = ["Bundle everything would win if the holds were picked again."]

  for (is_interrupted, weight) in [(true, 40), (false, 0)] {
    track = scroll_to_middle(tab, slider)
    tab.finger_down(slider, track.width * 0.4, 14.0)
    tab.finger_move(slider, 0.0, 14.0)
    expect warning(tab) == expected and hold_of(tab, :b) == "0" and saved_waiting(tab) == 40

    if is_interrupted { tab.cancel_touch() } else { tab.finger_up() }
    expect tab.value(slider) == "{weight}" and saved_waiting(tab) == weight
    expect warning(tab) == if is_interrupted { List<Text>() } else { expected }
    expect hold_of(tab, :b) == "0"
  }

  tab.click("Undo")
  expect tab.value(slider) == "40" and warning(tab) == []
}
