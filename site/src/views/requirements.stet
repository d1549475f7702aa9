// The hard requirements, and the reasons that an option fails them.
import ../bench
import ../explaining
import ../rules/requirements { Bound, Limit }
import ../rules/scoring { Outcome }
import ./fields { NumberField }
import ./shown

pub view RequirementFields() {
  wanted = shown.study.requirements

  <section class="requirements" aria-labelledby="requirements">
    <h2 id="requirements" class="caption">"Must have"</h2>
    <label>
      <input
        type="checkbox"
        checked={wanted.installs_offline}
        on.change={bench.change(it => it.requirements.installs_offline = checked)}
      />
      "Offline install"
    </label>
    <label>
      <input
        type="checkbox"
        checked={wanted.is_sandboxed}
        on.change={bench.change(it => it.requirements.is_sandboxed = checked)}
      />
      "Sandbox"
    </label>
    <div class="limits">
      <LimitField
        label="No wait over"
        unit="days"
        limit={wanted.wait_days}
        on.tick={bench.change(it => it.requirements.wait_days.is_on = value)}
        on.change={bench.change(it => it.requirements.wait_days.most = value)}
      />
      <LimitField
        label="Package up to"
        unit="MB"
        limit={wanted.package_megabytes}
        on.tick={bench.change(it => it.requirements.package_megabytes.is_on = value)}
        on.change={bench.change(it => it.requirements.package_megabytes.most = value)}
      />
      <LimitField
        label="Labor up to"
        unit="hours"
        limit={wanted.labor_hours}
        on.tick={bench.change(it => it.requirements.labor_hours.is_on = value)}
        on.change={bench.change(it => it.requirements.labor_hours.most = value)}
      />
    </div>
  </section>
}

view LimitField(label: Str, unit: Str, limit: Limit, on.tick: Bool, on.change: Bound) {
  <div class="limit">
    <label>
      <input type="checkbox" checked={limit.is_on} on.change={on.tick(checked)}/>
      {label}
    </label>
    <NumberField
      label={label}
      value={limit.most}
      unit={unit}
      allowed={:budget_or_bound}
      on.change={on.change(value)}
    />
  </div>
}

pub view Reasons(outcome: Outcome) {
  if outcome.is_eligible() { return }

  <div class="reasons">
    <b>"Can't win under any weighting"</b>
    <ul>
      for index, reason in explaining.reasons(outcome.breaches, shown.scenario) key index {
        <li>{reason}</li>
      }
    </ul>
  </div>
}
