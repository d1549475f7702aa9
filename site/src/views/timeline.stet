// The year as a chart. Its events are on top, and what they do to each option is underneath.
import icons { Icon }
import ../drawing/effects { Mark, Wait }
import ../drawing/lanes
import ../explaining
import ../rules/calendar { Month, days_in_year }
import ../rules/scenario { Event, Kind }
import ../rules/scoring { Outcome }
import ./event_drag
import ./event_form
import ./shown

pub view Timeline() {
  <div class="scroller">
    <div
      class="timeline"
      on.touchmove={if event_drag.dragged is not none { event.prevent_default() }}
    >
      <Months/>
      for kind in Kind.all { <Lane kind={kind}/> }
      <div class="effects">
        for outcome in event_drag.preview.outcomes() key outcome.option.letter {
          <Effects outcome={outcome}/>
        }
      </div>
    </div>
  </div>
  <p class="note legend">
    if shown.scenario.shares_updates {
      <span><i class="rebuild"></i>"An update ships"</span>
      <span><i class="rebuild several">"2"</i>"It carries this many events"</span>
    } else {
      <span><i class="rebuild"></i>"You rebuild"</span>
    }
    <span><i class="wait"></i>"Users wait this many days"</span>
    if shown.scenario.has_critical_fix() {
      <span>
        <CriticalMark/>
        if shown.scenario.shares_updates { "Critical" } else { "Critical (no effect)" }
      </span>
    }
    for index, library in shown.scenario.libraries {
      <span><i class="balloon">"{index + 1}"</i>{library.name}</span>
    }
  </p>
}

fn percent_of_year(days: Int) -> F64 { (F64(days) * 100.0 / F64(days_in_year)).round_to(2) }

// A span that runs into next year is drawn up to the edge.
fn span_width(start: Int, days: Int) -> F64 { percent_of_year(min(days, days_in_year - start)) }

view Months() {
  <div class="months" id="months" aria-hidden="true">
    for month in Month.all {
      <span class="caption" style.flex-grow={month.length}>{month.label}</span>
    }
  </div>
}

view Lane(kind: Kind) {
  markers = lanes.stacked(event_drag.preview.scenario.events.filter(it => it.what.kind() == kind))
  rows = (markers.map(marker => marker.row).max() else 0) + 1

  <div class="lane lane-{kind.name}">
    <span class="heading">{kind.plural} <small>"{markers.size}"</small></span>
    <div class="track" style.height="{rows * 28 + 8}px">
      for marker in markers key marker.event.id { <Marker entry={marker.event} row={marker.row}/> }
    </div>
  </div>
}

view Marker(entry: Event, row: Int) {
  title = explaining.event_title(entry, shown.scenario)

  <button
    class="plain marker {entry.what.kind().name}"
    aria-label={title}
    title={title}
    on.pointerdown={event_drag.press(entry, event)}
    on.click={if not event_drag.is_end_of_drag(event) { event_form.open(entry) }}
    style.left="{percent_of_year(entry.day)}%"
    style.top="{row * 28 + 6}px"
    style.width="{span_width(entry.day, lanes.length(entry))}%"
  >
    match entry.what {
      :release => <Icon name={icons.package}/>
      :fix(library) => {
        "{shown.scenario.part_number(library)}"
        if entry.is_critical { <CriticalMark/> }
      }
      :upgrade(_) => <Icon name={icons.chevrons_up}/>
      :away(_) => {}
    }
    if event_drag.dragged?.id == entry.id { <span class="date">{calendar.label(entry.day)}</span> }
  </button>
}

view CriticalMark() {
  <i class="critical" class.idle={not shown.scenario.shares_updates}>"!"</i>
}

view Effects(outcome: Outcome) {
  option = outcome.option

  <div class="lane option-{option.letter.name}">
    <span class="heading">
      <span class="letter">{option.letter.label}</span><span class="name">{option.name}</span>
    </span>
    <div class="track" aria-hidden="true">
      <Rebuilds marks={effects.marks(outcome.lines)}/>
      <Waits waits={effects.waits(outcome.lines)}/>
    </div>
  </div>
}

view Rebuilds(marks: List<Mark>) {
  rows = (marks.map(mark => mark.row).max() else 0) + 1
  row_height = if marks.any(mark => mark.events > 1) { 20 } else { 10 }

  <div class="rebuilds" style.height="{rows * row_height + 4}px">
    for mark in marks {
      <i
        class="rebuild"
        class.several={mark.events > 1}
        style.left="{percent_of_year(mark.day)}%"
        style.bottom="{mark.row * row_height}px"
      >
        if mark.events > 1 { "{mark.events}" }
      </i>
    }
  </div>
}

view Waits(waits: List<Wait>) {
  rows = (waits.map(wait => wait.row).max() else 0) + 1

  <div class="waits" style.height="{rows * 28 + 2}px">
    for wait in waits {
      <i
        class="wait"
        style.left="{percent_of_year(wait.start)}%"
        style.top="{wait.row * 28}px"
        style.width="{span_width(wait.start, wait.days)}%"
      >
        <small>"{wait.days}"</small>
      </i>
    }
  </div>
}
