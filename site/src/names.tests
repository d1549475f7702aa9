// Options' names: how long one can be, and how two that are the same are told apart.
import test_tabs { css, open_tab, role }
import ./example
import ./helpers { enter, export_to_another_browser }
import ./rules/fixtures { one_fix }
import ./rules/packaging { Option }
import ./rules/ranking
import ./rules/scoring { Weights }
import ./rules/study { Study }
import ./wording { if_picked_again, listed, tipping_point, verdict }

test "a name of 40 letters is saved, and one of 41 is refused" with test_tabs {
  set_time_limit(120s)
  (tab, field, longest) = (open_tab("/"), "Name of option A", "a".repeat(40))
  enter(tab, field, longest)
  expect (tab.stored(:local, "study") else "").contains("\"{longest}\"")

  tab.type(field, "b".repeat(41))
  tab.press("tab")
  expect tab.has_text(role(:alert), field) and tab.value(field) == longest
  tab.click("Undo")
  expect tab.value(field) == "System libraries" and tab.is_disabled("Undo")
}

test "a copy keeps as much of its name as fits, in any alphabet" {
  letter = each("a", "я", "包", "📦")
  length = each(1, 20, 36, 37, 40)
  var given = one_fix()
  given.option(:a).name = letter.repeat(length)
  given.add_option(copy given.option(:a))
  expect given.option(:d).name == "{letter.repeat(min(length, 36))} (D)"
}

test "options with the same name are told apart by their letters" with test_tabs {
  tab = open_tab("/")
  enter(tab, "Name of option A", "Shared runtime")
  expect tab.texts(css(".verdict > *"))
    == ["Shared runtime (C) wins", "It leads Shared runtime (A) by 2.5 points."]
  expect tab.texts(css(".weight-download li"))
    == ["Down 17, at 8: Bundle everything wins", "Up 12, at 37: Shared runtime (A) wins"]
}

test "a stray space doesn't hide who won, whether it's typed, saved or in a file" with test_tabs {
  set_time_limit(120s)
  home = open_tab("/")
  enter(home, "Name of option A", each("Shared runtime ", "Shared  runtime"))

  away = export_to_another_browser(home)
  for tab in [home, away, open_tab("/")] {
    expect tab.texts(css(".verdict > *"))
      == ["Shared runtime (C) wins", "It leads Shared runtime (A) by 2.5 points."]
    expect tab.texts(css(".weight-rebuilds li")) == ["Down 7, at 13: Shared runtime (A) wins"]
  }

  enter(home, "Name of option A", "shared runtime")
  expect home.texts(css(".verdict > *"))
    == ["Shared runtime wins", "It leads shared runtime by 2.5 points."]
}

// No two of these are the same name, however alike they look.
table Words  | first: Str | gap: Str | last: Str {
  plain      | "Red"      | " "      | "box"
  lower_case | "red"      | " "      | "box"
  joined     | "Red"      | ""       | "box"
  unbroken   | "Red"      | "\u{a0}" | "box"
}

type Spaces = Int where 0 <= it <= 2

// A name, and the stray spaces that it's typed with.
data Called { words: Words, before: Spaces, between: Spaces, after: Spaces }

fn Called.shown(self) -> Text { "{@words.first}{@words.gap}{@words.last}" }

fn Called.typed(self) -> Text {
  spaced = @shown().replace(" ", " ".repeat(1 + @between))
  "{" ".repeat(@before)}{spaced}{" ".repeat(@after)}"
}

test "a new option takes its letter just when another has its name" (names: (Called, Called)) {
  var given = example.first_study()
  given.option(:a).name = names.0.typed()
  given.add_option(Option { ..given.option(:b), name: names.1.typed() })
  suffix = if names.0.words == names.1.words { " (D)" } else { "" }
  expect given.option(:d).name == "{names.1.typed()}{suffix}"
}

test "a sentence adds an option's letter just when another option has its name" (
  names: (Called, Called, Called),
  weights: Weights,
  are_allowed: (Bool, Bool, Bool),
  has_twins: Bool,
) {
  called = [names.0, names.1, names.2]
  var given = Study { ..example.first_study(), weights }
  if has_twins { given.options[0] = Option { ..given.options[2], letter: :a } }
  given.requirements.is_sandboxed = true
  var labels = List<Text>()
  for at, is_allowed in [are_allowed.0, are_allowed.1, are_allowed.2] {
    (given.options[at].name, given.options[at].is_sandboxed) = (called[at].typed(), is_allowed)
    suffix = if called.count(it => it.words == called[at].words) > 1 {
      [" (A)", " (B)", " (C)"][at]
    } else {
      ""
    }

    labels.push("{called[at].shown()}{suffix}")
  }

  outcomes = given.outcomes()
  winners = ranking.winners(outcomes, weights)
  if winners.is_empty() { return }
  expected = listed(winners.map(letter => labels[Int(letter)]))
  verb = if winners.size == 1 { "wins" } else { "tie" }
  expect tipping_point(1, 2, winners, given.options) == "Up 1, at 2: {expected} {verb}"
  expect if_picked_again(winners, given.options).starts_with("{expected} would ")

  (headline, detail) = verdict(outcomes, weights)
  second = ranking.ranked(outcomes, weights)[1]
  if winners.size == 1 {
    expect headline == "{expected} wins"
    expect detail.starts_with("It leads {labels[Int(second.option.letter)]} by ")
      == second.is_eligible()
  } else if scoring.total_weight(weights) > 0 {
    expect detail == "{expected} score the same."
  }
}
