// The chapter with all the numbers that the costs are worked out from.
import ../bench
import ../rules/measures { Measure }
import ../rules/scenario { Estimates }
import ./chapter { Chapter }
import ./fields { Allowed, NumberField }
import ./library_table { LibraryTable }
import ./option_table { OptionTable }
import ./shown

pub view EstimatesChapter() {
  <Chapter
    number={3}
    title="The estimates"
    hint="The starting figures are made up. Replace them with your own."
  >
    <LibraryTable/>
    <OptionTable/>
    <div class="panels">
      <OwnWork now={shown.scenario.estimates}/>
      <Surroundings now={shown.scenario.estimates}/>
      <Budgets/>
    </div>
  </Chapter>
}

fn revise(make_change: fn(edit Estimates)) {
  bench.change(it => make_change(edit it.scenario.estimates))
}

view OwnWork(now: Estimates) {
  <div class="panel">
    <h3>"Your own work"</h3>
    <Entry
      label="Refreshing a bundled library"
      unit="hours"
      allowed={:hours}
      value={now.refreshing}
      on.change={revise(it => it.refreshing = value)}
    />
    <Entry
      label="Taking in an urgent fix"
      unit="hours"
      allowed={:hours}
      value={now.patching}
      on.change={revise(it => it.patching = value)}
    />
    <Entry
      label="Trying an upgraded system"
      unit="hours"
      allowed={:hours}
      value={now.checking}
      on.change={revise(it => it.checking = value)}
    />
    <Entry
      label="Moving to a new runtime"
      unit="hours"
      allowed={:hours}
      value={now.migrating}
      on.change={revise(it => it.migrating = value)}
    />
    <Entry
      label="Getting an urgent rebuild out"
      unit="days"
      allowed={:stretch}
      value={now.response}
      on.change={revise(it => it.response = value)}
    />
  </div>
}

view Surroundings(now: Estimates) {
  <div class="panel">
    <h3>"Sizes and suppliers"</h3>
    <Entry
      label="The application alone"
      unit="MB"
      allowed={:megabytes}
      value={now.app_size}
      on.change={revise(it => it.app_size = value)}
    />
    <Entry
      label="The whole shared runtime"
      unit="MB"
      allowed={:megabytes}
      value={now.runtime_size}
      on.change={revise(it => it.runtime_size = value)}
    />
    <Entry
      label="The system ships a fix after"
      unit="days"
      allowed={:days}
      value={now.system_delay}
      on.change={revise(it => it.system_delay = value)}
    />
    <Entry
      label="The runtime ships a fix after"
      unit="days"
      allowed={:days}
      value={now.runtime_delay}
      on.change={revise(it => it.runtime_delay = value)}
    />
  </div>
}

view Budgets() {
  <div class="panel">
    <h3>"Scoring scales"</h3>
    for measure in Measure.all {
      <Entry
        label="{measure.label} budget"
        unit={measure.unit}
        allowed={:budget_or_bound}
        value={shown.study.budgets.get(measure)}
        on.change={bench.change(it => it.budgets.set(measure, value))}
      />
    }
    <p class="note">
      "A cost that uses up its yearly budget is 100 points. A score is the weighted average of the four."
    </p>
  </div>
}

view Entry(label: Str, unit: Str, allowed: Allowed, ...NumberField) {
  <label class="entry">
    <span>{label}</span> <NumberField label={label} unit={unit} allowed={allowed} .../>
  </label>
}
