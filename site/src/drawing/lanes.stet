// Lays out the timeline's lanes: the markers of the year's events, and each option's rebuild marks
// and waits. Shapes that would collide take another row.
//
// A shape's `left` and `width` are percentages of the year. Heights and offsets are in pixels.
import ../rules/calendar { days_in_year }
import ../rules/ledger { Line }
import ../rules/scenario { Event }

// How many days these cover when the timeline is at its narrowest, where a day is 1.6 pixels. Two
// numbers need a wider gap than two shapes do, or they read as one.
const marker_days = 15
const mark_days = 6
const digit_days = 5
const shape_gap = 2
const number_gap = 4

// How tall each row is, and how much room is left above and below them all. The heights fit the
// shapes in views/timeline.css.
table Rows       | height: Int | above: Int | below: Int {
  markers        | 28          | 6          | 2
  plain_marks    | 10          | 4          | 0
  numbered_marks | 20          | 4          | 0
  waits          | 28          | 0          | 2
}

// All the shapes of one kind in a lane, and how tall they are together.
pub data Strip<T> { shapes: List<T>, height: Int }

pub data Marker { event: Event, left: F64, width: F64, top: Int }

// One update. Its id is that of the event that pays for it. Marks point down, so their rows go up.
pub data Mark { key id: Int, events: Int, left: F64, bottom: Int }

// A bar, with its number under it.
pub data Wait { key id: Int, days: Int, left: F64, width: F64, top: Int }

pub fn markers(events: [Event]) -> Strip<Marker> {
  rows = Rows.markers
  (offsets, height) = rows.stack(events.map(it => starting(it.day, max(marker_days, length(it)))))
  shapes = List.filled_by(events.size, at => {
    event = events[at]
    width = percent(within_year(event.day, length(event)))
    Marker { event, left: percent(event.day), width, top: rows.above + offsets[at] }
  })

  // A marker has to keep its place in the markup while it's dragged past another.
  Strip { shapes: shapes.sorted_by(marker => marker.event.id), height }
}

fn length(event: Event) -> Int {
  if event.what is :away(days) { days } else { 1 }
}

// An update that ships next year is marked at the end of this one.
data Update { id: Int, day: Int, events: Int }

pub fn marks(lines: [Line]) -> Strip<Mark> {
  updates = lines.filter(line => line.amount(:rebuilds) > 0).map(line => Update {
    id: line.event.id,
    day: min(line.shipment?.day else line.event.day, days_in_year),
    events: line.shipment?.events else 1,
  })

  rows: Rows = if updates.any(it => it.events > 1) { :numbered_marks } else { :plain_marks }
  (offsets, height) = rows.stack(updates.map(it => it.span()))
  shapes = List.filled_by(updates.size, at => {
    Update { id, day, events } = updates[at]
    Mark { id, events, left: percent(day), bottom: rows.below + offsets[at] }
  })

  Strip { shapes, height }
}

fn Update.span(self) -> Span {
  number_days = if @events > 1 { days_for_number(@events) } else { 0 }
  starting(@day, 0).resized(mark_days + shape_gap + number_days)
}

// A wait's number has all of its days, though only `days_drawn` are within the year.
data Bar { id: Int, start: Int, days: Int, days_drawn: Int }

pub fn waits(lines: [Line]) -> Strip<Wait> {
  var bars = List<Bar>()
  for line in lines {
    (start, days) = (line.event.day, line.amount(:waiting) / 10)
    if days > 0 {
      bars.push(Bar { id: line.event.id, start, days, days_drawn: within_year(start, days) })
    }
  }

  rows = Rows.waits
  (offsets, height) = rows.stack(bars.map(it => it.span()))
  shapes = List.filled_by(bars.size, at => {
    Bar { id, start, days, days_drawn } = bars[at]
    Wait {
      id,
      days,
      left: percent(start),
      width: percent(days_drawn),
      top: rows.above + offsets[at],
    }
  })

  Strip { shapes, height }
}

// The number is under the middle of the bar, and may be the wider of the two.
fn Bar.span(self) -> Span {
  starting(@start, @days_drawn)
    .resized(max(@days_drawn + shape_gap, days_for_number(@days) + number_gap))
}

fn days_for_number(number: Int) -> Int { "{number}".size * digit_days }

// Whatever runs into next year is drawn up to the edge.
fn within_year(start: Int, days: Int) -> Int { min(days, days_in_year - start) }

fn percent(days: Int) -> F64 { (F64(days) * 100.0 / F64(days_in_year)).round_to(2) }

// The room that a shape needs in its row. Its ends are in half days, so that no middle is rounded.
// All else here is in days.
data Span { start: Int, end: Int }

fn starting(day: Int, days: Int) -> Span { Span { start: 2 * day, end: 2 * (day + days) } }

// This has the same middle.
fn Span.resized(self, days: Int) -> Span {
  middle = (@start + @end) / 2
  Span { start: middle - days, end: middle + days }
}

// Gives each span a row in which it overlaps no other. Returns how far each one's row is from the
// first, and the height of the strip, which has a row even if it's empty.
fn Rows.stack(self, spans: [Span]) -> (List<Int>, Int) {
  var offsets = List.filled(spans.size, 0), free_from = List<Int>()
  for at in List.filled_by(spans.size, it => it).sorted_by(it => spans[it].start) {
    row = free_from.find_where(end => end <= spans[at].start) else free_from.size
    if row == free_from.size { free_from.push(0) }
    free_from[row] = spans[at].end
    offsets[at] = row * @height
  }

  (offsets, @above + max(free_from.size, 1) * @height + @below)
}

test "every event gets a marker, and those in a row keep clear of each other" (
  events: List<Event>,
) {
  found = markers(events).shapes.sorted_by(marker => marker.event.day)
  expect found.size == events.size
  for index, later in found {
    for earlier in found[..index].filter(it => it.top == later.top) {
      expect later.event.day - earlier.event.day >= max(15, length(earlier.event))
    }
  }
}
