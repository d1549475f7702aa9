// The chapter in which the maintainer describes her year.
import icons { Icon }
import widgets/menus
import ../bench
import ../rules/scenario { Kind, max_events }
import ../rules/sketching { Count }
import ./chapter { Chapter }
import ./event_form { EventDialog }
import ./sharing { ShareUpdates }
import ./shown
import ./timeline { Timeline }

pub view Year() {
  <Chapter
    number={2}
    title="The year"
    hint="Every option faces these same events. Drag one to another day, or click it to change it."
  >
    view buttons() {
      <menus.Popover class="small" popup_label="Sketch a year">
        view label() { <Icon name={icons.pencil_ruler}/> "Sketch a year" }
        <SketchForm/>
      </menus.Popover>
      <AddEvent/>
    }
    <ShareUpdates/>
    <Timeline/>
    <EventDialog/>
  </Chapter>
}

view AddEvent() {
  is_full = shown.scenario.events.size >= max_events

  <menus.Menu class="small" disabled={is_full}>
    view label() {
      if is_full { "The year is full" } else { <Icon name={icons.plus}/> "Add an event" }
    }
    for kind in Kind.all {
      <menus.MenuItem on.click={event_form.add(kind)}>{kind.label}</menus.MenuItem>
    }
  </menus.Menu>
}

view SketchForm() {
  var releases = count_of(:release)
  var fixes = count_of(:fix)
  var upgrades = count_of(:upgrade)

  fn replace_year() {
    (some(release_count), some(fix_count), some(upgrade_count)) =
      (@releases, @fixes, @upgrades) else return
    bench.change(it => sketching.sketch(edit it.scenario, release_count, fix_count, upgrade_count))
    menus.close_popover()
  }

  <form on.submit={replace_year()}>
    <label>"How many releases?" <input inputmode="numeric" required value={edit @releases}/></label>
    <label>
      "How many urgent fixes?" <input inputmode="numeric" required value={edit @fixes}/>
    </label>
    <label>
      "How many system upgrades?" <input inputmode="numeric" required value={edit @upgrades}/>
    </label>
    <p class="note">
      "Each goes from 0 to 36. They're spread evenly, and the libraries take turns. Every second upgrade renews the runtime. Your time away is kept."
    </p>
    <button class="primary">"Replace the year"</button>
  </form>
}

fn count_of(kind: Kind) -> Count? {
  Count.of(shown.scenario.events.count(it => it.what.kind() == kind))
}
