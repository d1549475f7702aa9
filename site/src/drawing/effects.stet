// Lays out what the year does to one option, for its lane of the timeline. Marks and waits take as
// many rows as they need to keep clear of each other.
import ../rules/calendar { days_in_year }
import ../rules/ledger { Line }
import ./lanes

// How many days these cover when the timeline is at its narrowest, where a day is 1.6 pixels. Two
// numbers need a wider gap than two shapes do, or they read as one.
const mark_days = 6
const digit_days = 5
const shape_gap = 2
const number_gap = 4

// One update. Its id is that of the event that pays for it.
pub data Mark { key id: Int, day: Int, events: Int, row: Int = 0 }

// A bar, with its number under it.
pub data Wait { key id: Int, start: Int, days: Int, row: Int = 0 }

pub fn marks(lines: [Line]) -> List<Mark> {
  var found = lines.filter(line => line.amount(:rebuilds) > 0).map(line => Mark {
    id: line.event.id,
    day: min(line.shipment?.day else line.event.day, days_in_year),
    events: line.shipment?.events else 1,
  })

  for at, row in lanes.rows_for(found.map(mark => mark.span())) { found[at].row = row }
  found
}

pub fn waits(lines: [Line]) -> List<Wait> {
  var found =
    lines.map(it => Wait { id: it.event.id, start: it.event.day, days: it.amount(:waiting) / 10 })
  found.retain(wait => wait.days > 0)
  for at, row in lanes.rows_for(found.map(wait => wait.span())) { found[at].row = row }
  found
}

fn Mark.span(self) -> (Int, Int) {
  around(2 * @day, mark_days + shape_gap + if @events > 1 { width_of(@events) } else { 0 })
}

// The number is under the middle of the part of its bar that's within the year.
fn Wait.span(self) -> (Int, Int) {
  drawn = min(@days, days_in_year - @start)
  around(2 * @start + drawn, max(drawn + shape_gap, width_of(@days) + number_gap))
}

fn width_of(number: Int) -> Int { "{number}".size * digit_days }

// The middle and the result are in half days, so that nothing is rounded.
fn around(middle: Int, days: Int) -> (Int, Int) { (middle - days, middle + days) }
