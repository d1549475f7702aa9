// Stacks the events of one of the timeline's lanes, so that no marker hides another.
import ../rules/scenario { Event }

// How many days a marker covers when the timeline is at its narrowest.
const marker_days = 15

pub data Marker { event: Event, row: Int }

pub fn stacked(events: [Event]) -> List<Marker> {
  var markers = List<Marker>(), free_from = List<Int>()
  for event in events.sorted_by(it => it.day) {
    row = free_from.find_where(day => day <= event.day) else free_from.size
    if row == free_from.size { free_from.push(0) }
    free_from[row] = event.day + max(marker_days, length(event))
    markers.push(Marker { event, row })
  }

  // A marker has to keep its place in the markup while it's dragged past another.
  markers.sorted_by(marker => marker.event.id)
}

pub fn length(event: Event) -> Int {
  if event.what is :away(days) { days } else { 1 }
}

test "every event gets a marker, and those in a row keep clear of each other" (
  events: List<Event>,
) {
  markers = stacked(events).sorted_by(marker => marker.event.day)
  expect markers.size == events.size
  for index, later in markers {
    for earlier in markers[..index].filter(it => it.row == later.row) {
      expect later.event.day - earlier.event.day >= max(15, length(earlier.event))
    }
  }
}
