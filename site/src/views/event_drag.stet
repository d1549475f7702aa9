// Dragging an event along the timeline. The chart previews the move, and the study changes only
// at the drop.
import page
import extra/sortable/dragging
import ../bench
import ../rules/calendar { Day, days_in_year }
import ../rules/picking
import ../rules/scenario { Event }
import ../rules/study { Study }
import ./shown

// The event as it was pressed, and the day that the pointer was over then.
data Grip { entry: Event, day: F64 }

// This outlasts the drop, until the next press, so that the click that ends a drag can be ignored.
var grip: Grip? = none

// The event, on the day that it's over.
pub var dragged: Event? = none

live drag = dragging.drag<Grip>(
  on.lift: lift(value),
  on.follow: follow(),
  on.drop: put_down(),
  on.cancel: @dragged = none,
)

pub live preview = with_move(shown.study, @grip?.entry, @dragged?.day)

task cancel_at_escape {
  run while @dragged is not none

  await Window.wait_for_key("Escape")
  @drag.stop()
  @dragged = none
}

pub fn press(entry: Event, pointer: PointerEvent) {
  day = day_at(pointer.client_x) else return
  if @drag.begin(Grip { entry, day }, pointer.handle) { @grip = none }
}

// A click that comes from the keyboard has no count.
pub fn is_end_of_drag(click: PointerEvent) -> Bool { @grip is not none and click.click_count > 0 }

fn lift(taken: Grip) {
  @grip = taken
  follow()
}

fn follow() {
  start = @grip else return
  pointed = day_at(@drag.pointer.x) else return
  day = F64(start.entry.day) + pointed - start.day
  @dragged = Event { ..start.entry, day: day.round().to_int_clamped(0, days_in_year - 1) }
}

// The year is measured afresh each time, since it may scroll during a drag.
fn day_at(x: F64) -> F64? {
  year = try page.rect("#months")
  (x - year.x) * F64(days_in_year) / year.width
}

fn put_down() {
  moved = @dragged.take() else return
  seen = @grip?.entry else panic("an event is gripped before it's dragged")
  bench.change(it => it.scenario.change_event(seen, moved.day, seen.what, seen.is_critical))
}

fn with_move(given: Study, gripped: Event?, to: Day?) -> Study {
  (some(seen), some(day)) = (gripped, to) else return given

  // Undo may have taken the event away since she picked it up.
  var moved = copy given
  moved.scenario.change_event(seen, day, seen.what, seen.is_critical) catch _ {}
  picking.after_edit(given, moved)
}
