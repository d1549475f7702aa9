// The year is a likely one and not a particular one, so it has no number and no leap day.

pub const days_in_year = 365

// January 1 is day 0.
pub type Day = Int where 0 <= it < days_in_year

pub table Month | label: Str | length: Int {
  january       | "Jan"      | 31
  february      | "Feb"      | 28
  march         | "Mar"      | 31
  april         | "Apr"      | 30
  may           | "May"      | 31
  june          | "Jun"      | 30
  july          | "Jul"      | 31
  august        | "Aug"      | 31
  september     | "Sep"      | 30
  october       | "Oct"      | 31
  november      | "Nov"      | 30
  december      | "Dec"      | 31
}

pub fn Month.first_day(self) -> Int { Month.all[..Int(self)].sum(month => month.length) }

// A date past the end of the month means its last day.
pub fn Month.day(self, date: Int) -> Day { @first_day() + date.clamp(1, @length) - 1 }

pub fn month_of(day: Day) -> Month {
  Month.all.last_where(month => month.first_day() <= day) else panic("January begins on day 0")
}

pub fn date_of(day: Day) -> Int { day - month_of(day).first_day() + 1 }

pub fn label(day: Day) -> Text { "{month_of(day).label} {date_of(day)}" }

// An update can ship after December 31, though time away and rebuilding can't take a year more.
pub fn shipping_label(day: Int) -> Text {
  if day < days_in_year { label(day) } else { "{label(day - days_in_year)} of the next year" }
}

expect shipping_label(364) == "Dec 31" and shipping_label(365) == "Jan 1 of the next year"
expect label(0) == "Jan 1"
expect label(58) == "Feb 28"
expect label(59) == "Mar 1"
expect label(364) == "Dec 31"
expect Month.february.day(31) == 58

test "every day is found again from its month and date" {
  for day in 0..days_in_year { expect month_of(day).day(date_of(day)) == day }
}
