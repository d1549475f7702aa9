// The dialog that adds an event to the year, or changes one.
import widgets/dialog
import ../bench
import ../rules/calendar { Day, Month }
import ../rules/scenario { Event, Happening, Kind, Stretch, Upgrade }
import ./sharing { NoEffect }
import ./shown

// Only the fields for its kind are used.
data Entry {
  // The event as it was when the form opened, or none for a new one.
  seen: Event? = none,
  kind: Kind,
  day: Day,
  library: Int = 0,
  is_critical: Bool = false,
  upgrade: Upgrade = Upgrade { changed: [], renews_runtime: false },
  days_away: Stretch = 7,
}

var opened: Entry? = none

pub fn add(kind: Kind) {
  @opened = Entry { kind, day: Month.july.day(1), library: shown.scenario.libraries[0].id }
}

pub fn open(event: Event) {
  var entry = Entry { seen: event, kind: event.what.kind(), day: event.day }
  match event.what {
    :release => {}
    :fix(library) => (entry.library, entry.is_critical) = (library, event.is_critical)
    :upgrade(upgrade) => entry.upgrade = upgrade
    :away(days) => entry.days_away = days
  }

  @opened = entry
}

fn Entry.happening(self) -> Happening {
  match @kind {
    :release => :release
    :fix => :fix(@library)
    :upgrade => :upgrade(@upgrade)
    :away => :away(@days_away)
  }
}

fn save(entry: Entry) {
  @opened = none
  (day, what) = (entry.day, entry.happening())
  if entry.seen is some(seen) {
    bench.change(it => it.scenario.change_event(seen, day, what, entry.is_critical))
  } else {
    bench.change(it => it.scenario.add_event(day, what, is_critical: entry.is_critical))
  }
}

fn remove(seen: Event) {
  @opened = none
  bench.change(it => it.scenario.remove_event(seen))
}

pub view EventDialog() {
  if @opened is some(entry) {
    <dialog.Dialog aria-label={entry.kind.label} on.close={@opened = none}>
      <EventForm key={entry.seen?.id} initial={entry}/>
    </dialog.Dialog>
  }
}

view EventForm(initial: Entry) {
  var entry = initial

  <form on.submit={save(@entry)}>
    <h2>{@entry.kind.label}</h2>
    <DateFields day={edit @entry.day}/>
    match @entry.kind {
      :release => <p class="muted">
        "Every option is rebuilt, and its bundled libraries are refreshed."
      </p>
      :fix => <FixFields library={edit @entry.library} is_critical={edit @entry.is_critical}/>
      :upgrade => <UpgradeFields upgrade={edit @entry.upgrade}/>
      :away => <label>
        "Days away" <input inputmode="numeric" required value={edit @entry.days_away}/>
        <small>"From 1 to 90. Any fix that you'd have to ship waits until you're back."</small>
      </label>
    }
    <footer>
      if @entry.seen is some(seen) {
        <button type="button" class="ghost danger" on.click={remove(seen)}>"Remove"</button>
      }
      <button type="button" on.click={@opened = none}>"Cancel"</button>
      <button class="primary">"Save"</button>
    </footer>
  </form>
}

view DateFields(edit day: Day) {
  // A month that's too short for this shows its last day, and a longer one brings this back.
  var chosen_date = calendar.date_of(@day)
  live month = calendar.month_of(@day)
  live date = calendar.date_of(@day)

  fn choose_date(choice: Int) {
    @chosen_date = choice
    @day = @month.day(choice)
  }

  <div class="row">
    <label>
      "Month"
      <select value={@month} on.change={@day = value.day(@chosen_date)}>
        for choice in Month.all { <option value={choice.name}>{choice.label}</option> }
      </select>
    </label>
    <label>
      "Day"
      <select value={@date} on.change={choose_date(value)}>
        for choice in 1..=@month.length { <option value={choice}>"{choice}"</option> }
      </select>
    </label>
  </div>
}

view FixFields(edit library: Int, edit is_critical: Bool) {
  <label>
    "Library to fix"
    <select value={edit @library}>
      for choice in shown.scenario.libraries { <option value={choice.id}>{choice.name}</option> }
    </select>
  </label>
  <label><input type="checkbox" checked={edit @is_critical}/> "Critical"</label>
  <p class="note">
    "A critical fix is never held for a release. " <NoEffect setting="A critical mark"/>
  </p>
}

view UpgradeFields(edit upgrade: Upgrade) {
  fn set_changed(id: Int, is_changed: Bool) {
    @upgrade.changed.retain(other => other != id)
    if is_changed { @upgrade.changed.push(id) }
  }

  <fieldset>
    <legend>"System libraries that change enough to break your application"</legend>
    for library in shown.scenario.libraries {
      <label>
        <input
          type="checkbox"
          checked={@upgrade.changed.has(library.id)}
          on.change={set_changed(library.id, checked)}
        />
        {library.name}
      </label>
    }
  </fieldset>
  <label>
    <input type="checkbox" checked={edit @upgrade.renews_runtime}/>
    "The shared runtime gets a new version too"
  </label>
}
