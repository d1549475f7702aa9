// Who wins, and how each score is made up.
import ../rules/measures { Measure }
import ../rules/ranking
import ../rules/scoring { Outcome }
import ../wording
import ./job_card
import ./repick { Repick }
import ./shown

pub view Standings() {
  (headline, reason) = wording.verdict(shown.outcomes, shown.weights)
  highest = max(shown.outcomes.map(it => it.score(shown.weights)).max() else 0.0, 1.0)

  <section class="standings" aria-label="Standings">
    <div class="verdict" class.pinned={shown.picks_any_hold} role="status">
      <h2>{headline}</h2>
      <p>{reason}</p>
      <Warning/>
    </div>
    <ol>
      for outcome in ranking.ranked(shown.outcomes, shown.weights) key outcome.option.letter {
        <Standing outcome={outcome} highest={highest}/>
      }
    </ol>
    <p class="note">"Points measure upkeep, so the fewest win."</p>
  </section>
}

view Warning() {
  options = shown.study.options

  <Repick
    class="danger"
    reason={shown.forecast.new_winners.map(letters => wording.if_picked_again(letters, options))}
    longest={wording.if_picked_again(options.map(option => option.letter), options)}
  />
}

view Standing(outcome: Outcome, highest: F64) {
  option = outcome.option

  <li class="option-{option.letter.name}" class.out={not outcome.is_eligible()}>
    <button class="plain standing" on.click={job_card.open(option.letter)}>
      <span class="letter">{option.letter.label}</span>
      <span class="name">{option.name}</span>
      if not outcome.is_eligible() { <span class="caption danger">"Ruled out"</span> }
      <b class="points">{wording.points(outcome.score(shown.weights))}</b>
      <span class="bar">
        for measure in Measure.all {
          <span
            class="hatch {measure.name}"
            style.width="{(outcome.share(shown.weights, measure) * 100.0 / highest).round_to(1)}%"
          ></span>
        }
      </span>
    </button>
  </li>
}
