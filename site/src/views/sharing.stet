// The checkbox that lets one update carry several events, and the note on settings that need it.
import ../bench
import ./shown

pub view ShareUpdates() {
  is_on = shown.scenario.shares_updates

  <div class="sharing">
    <label>
      <input
        type="checkbox"
        checked={is_on}
        on.change={bench.change(it => it.scenario.shares_updates = checked)}
      />
      "Share updates"
    </label>
    <p class="note">
      if is_on {
        "An update carries all the work that's ready. Each option's hold is with its estimates."
      } else {
        "Each event pays for its own rebuild. Holds and critical marks have no effect."
      }
    </p>
  </div>
}

pub view NoEffect(setting: Str) {
  if shown.scenario.shares_updates { return }

  <span class="note no-effect">"{setting} has no effect while “Share updates” is off."</span>
}
