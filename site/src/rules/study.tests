import ./calendar { Day }
import ./fixtures { one_fix }
import ./packaging { Source }

test "a study reads back as it was written" { expect parse(json.encode(one_fix())) == one_fix() }

test "text that isn't a sound study is refused" {
  text = json.encode(one_fix())
  expect parse("") is none
  expect parse(text.replace(`"fix":1`, `"fix":9`)) is none
  expect parse(text.replace(`"id":2`, `"id":1`)) is none
  expect parse(text.replace(`"letter":"b"`, `"letter":"a"`)) is none
  expect parse(text.replace(`"download":100`, `"download":0`)) is none
}

test "a source for a library that doesn't exist is dropped, and the rest is kept" {
  var given = one_fix()
  given.option(:b).move(3, :runtime)
  expect not given.is_sound()
  expect parse(json.encode(given)) == one_fix()
}

type Edit =
  | add_library
  | remove_library
  | add_fix(Day)
  | add_upgrade(Day)
  | move(Source)
  | copy_option
  | remove_option

// Each edit is made to the library and the option that its number picks.
test "any run of edits leaves a study that can be saved and scored" (edits: List<(Edit, u8)>) {
  var given = one_fix()
  for (step, pick) in edits {
    ids = given.scenario.libraries.map(library => library.id)
    id = ids[Int(pick) % ids.size]
    option = copy given.options[Int(pick) % given.options.size]
    has_room = given.scenario.events.size < scenario.max_events
    match step {
      :add_library => if ids.size < scenario.max_libraries { given.add_library() }
      :remove_library => if ids.size > 1 { given.remove_library(id) }
      :add_fix(day) => if has_room { given.scenario.add_event(day, :fix(id)) }
      :add_upgrade(day) => if has_room {
        given.scenario.add_event(day, :upgrade(scenario.Upgrade {
          changed: ids,
          renews_runtime: true,
        }))
      }
      :move(source) => given.option(option.letter).move(id, source)
      :copy_option => given.add_option(option)
      :remove_option => if given.options.size > 1 { given.remove_option(option.letter) }
    }

    expect given.is_sound()
  }

  expect parse(json.encode(given)) == given
  for outcome in given.outcomes() {
    by_event = outcome.lines.map(line => given.points_of(line)).sum()
    expect (by_event - outcome.score(given.weights)).abs() <= 0.000_001
  }
}

test "sharing, a hold and a critical mark read back, but a hold of 91 doesn't" {
  var given = one_fix()
  given.scenario.shares_updates = true
  given.scenario.events[0].is_critical = true
  given.option(:a).hold = 90
  expect parse(json.encode(given)) == given
  expect parse(json.encode(given).replace(`"hold":90`, `"hold":91`)) is none
}

test "a tick for the best hold reads back, with the hold as it was, and a copy keeps both" {
  var given = one_fix()
  given.scenario.shares_updates = true
  given.option(:a).wants_best_hold = true
  given.option(:a).hold = 7
  expect parse(json.encode(given)) == given
  given.add_option(copy given.option(:a))
  expect given.option(:d).wants_best_hold and given.option(:d).hold == 7
}
