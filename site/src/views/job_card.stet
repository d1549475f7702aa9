// The dialog that a score opens, which has the events behind it.
import icons { Icon }
import extra/data_table
import widgets/dialog
import widgets/tabs
import ../event_rows { Row }
import ../rules/calendar
import ../rules/measures { Measure }
import ../rules/packaging { Letter }
import ../rules/scoring { Outcome }
import ../wording
import ./requirements { Reasons }
import ./sharing { NoEffect }
import ./shown

var opened: Letter? = none

// The cost that's being looked at, or none for the whole score.
var topic: Measure? = none

live opened_outcome = shown.outcomes.first_where(outcome => @opened == outcome.option.letter)

pub fn open(letter: Letter, measure: Measure? = none) {
  @opened = letter
  @topic = measure
}

// Another tab may remove the option, and later give its letter to a new one.
task close_if_removed {
  run while @opened is not none and @opened_outcome is none

  @opened = none
}

pub view JobCard() {
  outcome = @opened_outcome else return
  option = outcome.option
  topics: List<Measure?> = [none, :rebuilds, :labor, :download, :waiting]

  <dialog.Dialog
    class="job-card option-{option.letter.name}"
    aria-label="The year for {option.name}"
    on.close={@opened = none}
  >
    <header>
      <span class="letter">{option.letter.label}</span>
      <h2>"The year for {option.name}"</h2>
      <button class="ghost icon" aria-label="Close" on.click={@opened = none}>
        <Icon name={icons.x}/>
      </button>
    </header>
    <Reasons outcome={outcome}/>
    <tabs.Tabs
      id="topics"
      aria-label="Costs"
      items={topics}
      selected={@topic}
      on.select={@topic = value}
    >
      view label(choice) { {choice?.label else "Score"} }
    </tabs.Tabs>
    <tabs.Panel id="topics">
      <Sums outcome={outcome} only={@topic}/>
      if shown.scenario.has_critical_fix() { <NoEffect setting="A critical mark"/> }
      <Events key={@topic} outcome={outcome} only={@topic}/>
    </tabs.Panel>
  </dialog.Dialog>
}

// Shows the steps from a cost to its points.
view Sums(outcome: Outcome, only: Measure?) {
  weights = shown.weights

  <ul class="sums">
    for measure in Measure.all {
      if only is some(chosen) and chosen != measure { continue }
      cost = wording.quantity(outcome.costs.get(measure), measure)
      budget = shown.study.budgets.get(measure).with_commas()
      <li>
        <span class="caption">{measure.label}</span>
        <span class="steps">
          <b>{cost}</b>
          " of a budget of {budget}, with {weights.get(measure)}/{scoring.total_weight(weights)} of the weight"
        </span>
        <b class="share">"{wording.points(outcome.share(weights, measure))} points"</b>
      </li>
    }
    if only is none {
      <li class="total">
        <span class="caption">"In all"</span>
        <span class="muted">"Using up every budget would score 100. Each figure is rounded."</span>
        <b class="share">"{wording.points(outcome.score(weights))} points"</b>
      </li>
    }
  </ul>
}

view Events(outcome: Outcome, only: Measure?) {
  live rows = event_rows.rows(outcome, only, shown.study)
  live table = data_table.table(
    @rows,
    row => "{row.id}",
    columns_for(only, shown.scenario.shares_updates),
    default_sort: "day",
  )

  <data_table.Table
    table={@table}
    label="Events"
    empty="Nothing happens in this year."
    class="events"
  >
    view cell(row, field) {
      {cell_text(row, field)}
      if field == "event" and row.shipping is some(note) {
        " " <small class="shipping">{note}</small>
      }
    }
  </data_table.Table>
  if @table.page_count > 1 { <data_table.Footer table={@table}/> }
}

fn columns_for(only: Measure?, is_shared: Bool) -> List<data_table.Column> {
  event_width = if is_shared { 310 } else { 200 }
  var columns: List<data_table.Column> = [
    data_table.column("day", "Date", width: 90),
    data_table.column("event", "Event", width: event_width, cell_class: "card-top"),
  ]
  if only is some(measure) {
    columns.push(data_table.column("working", "Working", sortable: false, cell_class: "wrap"))
    columns.push(data_table.column(measure.name, measure.label, width: 120, cell_class: "card-top"))
  } else {
    for measure in Measure.all { columns.push(data_table.column(measure.name, measure.label)) }
    columns.push(data_table.column("points", "Points"))
  }

  columns
}

fn cell_text(row: Row, field: Str) -> Text {
  match field {
    "day" => calendar.label(row.day)
    "event" => row.event
    "working" => row.working
    "rebuilds" => cost_text(row.rebuilds, :rebuilds)
    "labor" => cost_text(row.labor, :labor)
    "download" => cost_text(row.download, :download)
    "waiting" => cost_text(row.waiting, :waiting)
    else => wording.with_commas(row.points, 2)
  }
}

fn cost_text(tenths: Int, measure: Measure) -> Text {
  if tenths == 0 { "–" } else { wording.quantity(tenths, measure) }
}
