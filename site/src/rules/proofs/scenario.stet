// Lemmas about counting the days off.
part of scenario

proof fn count_goes_on(year: Scenario, start: Int, from: Int, to: Int, is_off: Bool) {
  require start <= from <= to
  require every day in from..to { year.is_day_off(day) == is_off }
  decreases to - from
  claim range_list(start, to).count(day => year.is_day_off(day))
    == range_list(start, from).count(day => year.is_day_off(day))
      + if is_off { to - from } else { 0 }

  if from < to { count_goes_on(year, start, from, to - 1, is_off) }
}

pub proof fn sharing_leaves_the_days_off(year: Scenario, start: Day) {
  spec shared = Scenario { ..year, shares_updates: true }
  claim shared.days_held_up(start) == year.days_held_up(start)

  // Whichever work ended later would have had an extra day at her desk.
  spec one = start + year.estimates.response + year.days_held_up(start)
  spec other = start + year.estimates.response + shared.days_held_up(start)
  count_same(range_list(start, other), day => shared.is_day_off(day), day => year.is_day_off(day))
  if one != other {
    a_day_at_her_desk_isnt_counted(year, start, min(one, other), max(one, other))
  }
}

proof fn a_day_at_her_desk_isnt_counted(year: Scenario, start: Int, from: Int, to: Int) {
  require start <= from < to
  decreases to - from
  claim range_list(start, to).count(day => year.is_day_off(day))
    <= range_list(start, from).count(day => year.is_day_off(day))
      + to
      - from
      - if year.is_day_off(to - 1) { 0 } else { 1 }

  if from < to - 1 { a_day_at_her_desk_isnt_counted(year, start, from, to - 1) }
}
