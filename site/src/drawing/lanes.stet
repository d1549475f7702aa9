// Stacks the events of one of the timeline's lanes, so that no marker hides another.
import ../rules/scenario { Event }

// How many days a marker covers when the timeline is at its narrowest.
const marker_days = 15

pub data Marker { event: Event, row: Int }

pub fn stacked(events: [Event]) -> List<Marker> {
  rows = rows_for(events.map(it => (Int(it.day), it.day + max(marker_days, length(it)))))
  markers = List.filled_by(events.size, at => Marker { event: events[at], row: rows[at] })

  // A marker has to keep its place in the markup while it's dragged past another.
  markers.sorted_by(marker => marker.event.id)
}

// Gives each span a row, so that those in one row don't overlap.
pub fn rows_for(spans: [(Int, Int)]) -> List<Int> {
  var rows = List.filled(spans.size, 0), free_from = List<Int>()
  for at in List.filled_by(spans.size, it => it).sorted_by(it => spans[it].0) {
    (start, end) = spans[at]
    row = free_from.find_where(day => day <= start) else free_from.size
    if row == free_from.size { free_from.push(0) }
    free_from[row] = end
    rows[at] = row
  }

  rows
}

pub fn length(event: Event) -> Int {
  if event.what is :away(days) { days } else { 1 }
}

test "every event gets a marker, and those in a row keep clear of each other" (
  events: List<Event>,
) {
  markers = stacked(events).sorted_by(marker => marker.event.day)
  expect markers.size == events.size
  for index, later in markers {
    for earlier in markers[..index].filter(it => it.row == later.row) {
      expect later.event.day - earlier.event.day >= max(15, length(earlier.event))
    }
  }
}
