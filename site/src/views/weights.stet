// A slider for each weight, over a band that shows who'd win at each of its settings.
import ../rules/measures { Measure }
import ../rules/scoring { Weight }
import ../rules/tipping { Band, Sweep, max_searched_weight }
import ../wording
import ./repick { Repick }
import ./shown
import ./slider { Slider }

pub view WeightSliders() {
  <section aria-labelledby="weights">
    <h2 id="weights">"What matters to you"</h2>
    <p class="note">
      "A track shows who'd win at each of its settings."
      if shown.picks_any_hold { " Bands and tipping points are for the present holds." }
    </p>
    for measure in Measure.all { <WeightGauge measure={measure}/> }
    <OverdueHolds/>
  </section>
}

view OverdueHolds() {
  letters = shown.forecast.overdue

  <Repick
    class="overdue note"
    reason={if letters.is_empty() { none } else { wording.overdue_holds(letters) }}
    longest={wording.overdue_holds(shown.study.options.map(option => option.letter))}
  />
}

view WeightGauge(measure: Measure) {
  live weight = shown.weights.get(measure)
  live sweep = Sweep(shown.outcomes, shown.weights, measure)
  live changes = [@sweep.change_below(@weight), @sweep.change_above(@weight)].filter_map(it => it)

  <div class="weight weight-{measure.name}">
    <div class="title">
      <span class="swatch hatch {measure.name}"></span>
      <b>{measure.label}</b>
      <output aria-live="off">"{@weight}"</output>
    </div>
    <div class="gauge">
      <div class="bands" aria-hidden="true">
        for band in @sweep.bands() { <WinnerBand band={band} handle={@weight}/> }
      </div>
      <Slider measure={measure} weight={@weight}/>
    </div>
    <ul>
      for setting in @changes {
        <li>{wording.tipping_point(@weight, setting, @sweep.at(setting), shown.study.options)}</li>
      }
      if @changes.is_empty() {
        <li>"No weight from 0 to {max_searched_weight.with_commas()} changes the result."</li>
      }
    </ul>
  </div>
}

view WinnerBand(band: Band, handle: Weight) {
  settings = band.to - band.from + 1

  if band.winners is [winner] {
    <span class="band option-{winner.name}" style.flex-grow={settings}>
      (start, end) = clear_stretch(settings, handle - band.from)
      if end - start > 4 {
        <span style.left="{(start + end) * 50 / settings}%">{winner.label}</span>
      }
    </span>
  } else {
    <span class="band undecided" style.flex-grow={settings}></span>
  }
}

// How many settings the handle hides on each side of its own, on the narrowest track.
const handle_reach = 2

// The longer part of a band that the handle leaves in sight. All is counted from the band's start.
fn clear_stretch(settings: Int, handle: Int) -> (Int, Int) {
  before = min(handle - handle_reach, settings)
  after = max(handle + handle_reach + 1, 0)
  if before > settings - after { (0, before) } else { (after, settings) }
}
