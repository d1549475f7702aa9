import ./fixtures { year_of }

test "urgent work is held up by the days off that come before it's done" {
  scenario = year_of([(100, :away(10))])
  expect scenario.days_held_up(98) == 0
  expect scenario.days_held_up(99) == 10
  expect scenario.days_held_up(100) == 10
  expect scenario.days_held_up(109) == 1
  expect scenario.days_held_up(110) == 0
}

test "days off that overlap count once, in whatever order they're listed" {
  expect year_of([(105, :away(10)), (100, :away(10))]).days_held_up(100) == 15
}

test "time away can run past the end of the year" {
  expect year_of([(360, :away(20))]).days_held_up(364) == 16
}
