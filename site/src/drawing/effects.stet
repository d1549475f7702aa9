// Lays out what the year does to one option, for its lane of the timeline. Shared updates gather
// marks and numbers on a few days, so with sharing on they take as many rows as they need.
import ../rules/calendar { days_in_year }
import ../rules/ledger { Line }
import ./lanes

// How many days these cover when the timeline is at its narrowest.
const mark_days = 6
const digit_days = 4

// One update. Its id is that of the event that pays for it.
pub data Mark { key id: Int, day: Int, events: Int, row: Int = 0 }

// Every bar is on one line, and `row` is for the number under it.
pub data Wait { key id: Int, start: Int, days: Int, row: Int = 0 }

pub fn marks(lines: [Line], is_shared: Bool) -> List<Mark> {
  var found = lines.filter(line => line.amount(:rebuilds) > 0).map(line => Mark {
    id: line.event.id,
    day: min(line.shipment?.day else line.event.day, days_in_year),
    events: line.shipment?.events else 1,
  })

  if is_shared {
    for at, row in lanes.rows_for(found.map(mark => mark.span())) { found[at].row = row }
  }

  found
}

pub fn waits(lines: [Line], is_shared: Bool) -> List<Wait> {
  var found =
    lines.map(it => Wait { id: it.event.id, start: it.event.day, days: it.amount(:waiting) / 10 })
  found.retain(wait => wait.days > 0)
  if is_shared {
    for at, row in lanes.rows_for(found.map(wait => wait.number_span())) { found[at].row = row }
  }

  found
}

fn Mark.span(self) -> (Int, Int) {
  around(@day, mark_days + if @events > 1 { width_of(@events) } else { 0 })
}

// The number is under the middle of the part of its bar that's within the year.
fn Wait.number_span(self) -> (Int, Int) {
  around(@start + min(@days, days_in_year - @start) / 2, width_of(@days) + digit_days)
}

fn width_of(number: Int) -> Int { "{number}".size * digit_days }

fn around(middle: Int, width: Int) -> (Int, Int) { (middle - width / 2, middle + width / 2) }
