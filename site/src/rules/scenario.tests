import ./fixtures { year_of }

test "urgent work is held up by the days off that come before it's done" {
  scenario = year_of([(100, :away(10))])
  expect scenario.days_held_up(98) == 0
  expect scenario.days_held_up(99) == 10
  expect scenario.days_held_up(100) == 10
  expect scenario.days_held_up(109) == 1
  expect scenario.days_held_up(110) == 0
}

test "days off that overlap count once, in whatever order they're listed" {
  expect year_of([(105, :away(10)), (100, :away(10))]).days_held_up(100) == 15
}

test "time away can run past the end of the year" {
  expect year_of([(360, :away(20))]).days_held_up(364) == 16
}

test "a file with the largest ids can still be added to" {
  var scenario = year_of([(5, :release), (6, :release)])
  scenario.events[0].id = 0xffff_ffff
  scenario.libraries[1].id = 0xffff_ffff
  expect scenario.is_sound()
  scenario.add_event(7, :release)
  scenario.add_library()
  expect scenario.is_sound() and scenario.events.size == 3 and scenario.libraries.size == 3
}
