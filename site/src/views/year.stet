// The chapter in which the maintainer describes her year.
import icons { Icon }
import widgets/menus
import ../bench
import ../rules/scenario { Kind, max_events }
import ./chapter { Chapter }
import ./event_form { EventDialog }
import ./timeline { Timeline }

pub view Year() {
  <Chapter number={2} title="The year" hint="Every option faces these same events. Drag one to another day, or click it to change it.">
    view buttons() { <AddEvent/> }
    <Timeline/>
    <EventDialog/>
  </Chapter>
}

view AddEvent() {
  is_full = bench.scenario.events.size >= max_events

  <menus.Menu class="small" disabled={is_full}>
    view label() {
      if is_full { "The year is full" } else { <Icon name={icons.plus}/> "Add an event" }
    }
    for kind in Kind.all {
      <menus.MenuItem on.click={event_form.add(kind)}>{kind.label}</menus.MenuItem>
    }
  </menus.Menu>
}
