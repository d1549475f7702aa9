// A lemma for counting the days off a stretch at a time.
part of scenario

proof fn count_goes_on(year: Scenario, start: Int, from: Int, to: Int, is_off: Bool) {
  require start <= from <= to
  require every day in from..to { year.is_day_off(day) == is_off }
  decreases to - from
  claim range_list(start, to).count(day => year.is_day_off(day))
    == range_list(start, from).count(day => year.is_day_off(day))
      + if is_off { to - from } else { 0 }

  if from < to { count_goes_on(year, start, from, to - 1, is_off) }
}
