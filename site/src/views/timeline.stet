// The year as a chart. Its events are on top, and what they do to each option is underneath.
import icons { Icon }
import ../drawing/lanes { Mark, Marker, Strip, Wait }
import ../explaining
import ../rules/calendar { Month }
import ../rules/scenario { Kind }
import ../rules/scoring { Outcome }
import ./event_drag
import ./event_form
import ./shown

pub view Timeline() {
  <div class="scroller">
    <div
      class="timeline"
      on.touchmove={if event_drag.dragged is not none { event.prevent_default() }}
    >
      <Months/>
      for kind in Kind.all { <Lane kind={kind}/> }
      <div class="effects">
        for outcome in event_drag.preview.outcomes() key outcome.option.letter {
          <Effects outcome={outcome}/>
        }
      </div>
    </div>
  </div>
  <p class="note legend">
    if shown.scenario.shares_updates {
      <span><i class="rebuild"></i>"An update ships"</span>
      <span><i class="rebuild several">"2"</i>"It carries this many events"</span>
    } else {
      <span><i class="rebuild"></i>"You rebuild"</span>
    }
    <span><i class="wait"></i>"Users wait this many days"</span>
    if shown.scenario.has_critical_fix() {
      <span>
        <CriticalMark/>
        if shown.scenario.shares_updates { "Critical" } else { "Critical (no effect)" }
      </span>
    }
    for index, library in shown.scenario.libraries {
      <span><i class="balloon">"{index + 1}"</i>{library.name}</span>
    }
  </p>
}

view Months() {
  <div class="months" id="months" aria-hidden="true">
    for month in Month.all {
      <span class="caption" style.flex-grow={month.length}>{month.label}</span>
    }
  </div>
}

view Lane(kind: Kind) {
  markers = lanes.markers(event_drag.preview.scenario.events.filter(it => it.what.kind() == kind))

  <div class="lane lane-{kind.name}">
    <span class="heading">{kind.plural} <small>"{markers.shapes.size}"</small></span>
    <div class="track" style.height="{markers.height}px">
      for marker in markers.shapes key marker.event.id { <EventMarker marker={marker}/> }
    </div>
  </div>
}

view EventMarker(marker: Marker) {
  entry = marker.event
  title = explaining.event_title(entry, shown.scenario)

  <button
    class="plain marker {entry.what.kind().name}"
    aria-label={title}
    title={title}
    on.pointerdown={event_drag.press(entry, event)}
    on.click={if not event_drag.is_end_of_drag(event) { event_form.open(entry) }}
    style.left="{marker.left}%"
    style.top="{marker.top}px"
    style.width="{marker.width}%"
  >
    match entry.what {
      :release => <Icon name={icons.package}/>
      :fix(library) => {
        "{shown.scenario.part_number(library)}"
        if entry.is_critical { <CriticalMark/> }
      }
      :upgrade(_) => <Icon name={icons.chevrons_up}/>
      :away(_) => {}
    }
    if event_drag.dragged?.id == entry.id { <span class="date">{calendar.label(entry.day)}</span> }
  </button>
}

view CriticalMark() {
  <i class="critical" class.idle={not shown.scenario.shares_updates}>"!"</i>
}

view Effects(outcome: Outcome) {
  option = outcome.option

  <div class="lane option-{option.letter.name}">
    <span class="heading">
      <span class="letter">{option.letter.label}</span><span class="name">{option.name}</span>
    </span>
    <div class="track" aria-hidden="true">
      <Rebuilds marks={lanes.marks(outcome.lines)}/>
      <Waits waits={lanes.waits(outcome.lines)}/>
    </div>
  </div>
}

view Rebuilds(marks: Strip<Mark>) {
  <div class="rebuilds" style.height="{marks.height}px">
    for mark in marks.shapes {
      <i
        class="rebuild"
        class.several={mark.events > 1}
        style.left="{mark.left}%"
        style.bottom="{mark.bottom}px"
      >
        if mark.events > 1 { "{mark.events}" }
      </i>
    }
  </div>
}

view Waits(waits: Strip<Wait>) {
  <div class="waits" style.height="{waits.height}px">
    for wait in waits.shapes {
      <i
        class="wait"
        style.left="{wait.left}%"
        style.top="{wait.top}px"
        style.width="{wait.width}%"
      >
        <small>"{wait.days}"</small>
      </i>
    }
  </div>
}
