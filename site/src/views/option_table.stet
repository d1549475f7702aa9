// The table in which each option's own estimates are edited.
import extra/data_table { column }
import ../bench
import ../rules/packaging { Letter, Option }
import ../rules/picking
import ./fields { NumberField }
import ./sharing { NoEffect }
import ./shown

pub view OptionTable() {
  live columns = [
    column("name", "Option", sortable: false),
    column("targets", "Each update", sortable: false),
    column("building", "Each build", sortable: false),
    column("publishing", "Publishing", sortable: false),
    column(
      "hold",
      if shown.scenario.shares_updates { "Hold" } else { "Hold (no effect)" },
      sortable: false,
    ),
    column("update_share", "Users download", sortable: false),
    column("is_sandboxed", "Sandboxed", sortable: false),
  ]
  live table = data_table.table(shown.study.options, option => option.letter.name, @columns)

  <div class="panel">
    <header>
      <h3>"Shipping an update"</h3>
      <p class="note">
        "An update takes one build for each system that needs its own package. A hold is the most days that a finished fix may wait for a release. "
        "Tick “Best” to have it picked for you."
      </p>
    </header>
    <data_table.Table
      table={@table}
      label="Options"
      empty="There are no options."
      class="in-pane options"
    >
      view cell(option, field) {
        <Cell key={option.letter} option={option} field={field}/>
      }
    </data_table.Table>
    <NoEffect setting="A hold"/>
    if shown.study.options.any(option => option.wants_best_hold) { <NoEffect setting="“Best”"/> }
  </div>
}

fn revise(letter: Letter, make_change: fn(edit Option)) {
  bench.change(it => make_change(edit it.option(letter)))
}

view Cell(option: Option, field: Str) {
  letter = option.letter

  match field {
    "name" => <span class="named option-{letter.name}">
      <span class="letter">{letter.label}</span>
      <input
        aria-label="Name of option {letter.label}"
        value={option.name}
        on.change={revise(letter, it => it.name = value)}
      />
    </span>
    "targets" => <NumberField
      label="Each update of {letter.label}"
      unit="builds"
      allowed={:targets}
      class="short"
      value={option.targets}
      on.change={revise(letter, it => it.targets = value)}
    />
    "building" => <NumberField
      label="Each build of {letter.label}"
      unit="hours"
      allowed={:hours}
      value={option.building}
      on.change={revise(letter, it => it.building = value)}
    />
    "publishing" => <NumberField
      label="Publishing {letter.label}"
      unit="days"
      allowed={:days}
      class="short"
      value={option.publishing}
      on.change={revise(letter, it => it.publishing = value)}
    />
    "hold" => <HoldField option={option}/>
    "update_share" => <NumberField
      label="Download of {letter.label}"
      unit="% of it"
      allowed={:percent}
      class="short"
      value={option.update_share}
      on.change={revise(letter, it => it.update_share = value)}
    />
    else => <input
      type="checkbox"
      aria-label="{letter.label} is sandboxed"
      checked={option.is_sandboxed}
      on.change={revise(letter, it => it.is_sandboxed = checked)}
    />
  }
}

view HoldField(option: Option) {
  letter = option.letter
  is_picked = picking.is_picked(shown.study, option)

  <span class="hold">
    // The key clears any text that was refused, which she could no longer mend.
    <NumberField
      key={is_picked}
      label="Hold of {letter.label}"
      unit="days"
      allowed={:hold}
      class="short"
      readonly={is_picked}
      value={option.hold}
      on.change={revise(letter, it => it.hold = value)}
    />
    <label>
      <input
        type="checkbox"
        aria-label="Best hold for {letter.label}"
        checked={option.wants_best_hold}
        on.change={revise(letter, it => it.wants_best_hold = checked)}
      />
      "Best"
    </label>
  </span>
}
