// Who wins, and how each score is made up.
import ../bench
import ../rules/measures { Measure }
import ../rules/ranking
import ../rules/scoring { Outcome }
import ../wording
import ./job_card
import ./repick { Repick }

pub view Standings() {
  (headline, reason) = wording.verdict(bench.outcomes, bench.weights)
  highest = max(bench.outcomes.map(it => it.score(bench.weights)).max() else 0.0, 1.0)

  <section class="standings" aria-label="Standings">
    <div class="verdict" class.pinned={bench.picks_any_hold} role="status">
      <h2>{headline}</h2>
      <p>{reason}</p>
      <Warning/>
    </div>
    <ol>
      for outcome in ranking.ranked(bench.outcomes, bench.weights) key outcome.option.letter {
        <Standing outcome={outcome} highest={highest}/>
      }
    </ol>
    <p class="note">"Points measure upkeep, so the fewest win."</p>
  </section>
}

view Warning() {
  options = bench.study.options

  <Repick
    class="danger"
    reason={bench.forecast.new_winners.map(letters => wording.if_picked_again(letters, options))}
    longest={wording.if_picked_again(options.map(option => option.letter), options)}
  />
}

view Standing(outcome: Outcome, highest: F64) {
  option = outcome.option

  <li class="option-{option.letter.name}" class.out={not outcome.is_eligible()}>
    <button class="plain standing" on.click={job_card.open(option.letter)}>
      <span class="letter">{option.letter.label}</span>
      <span class="name">{option.name}</span>
      if not outcome.is_eligible() { <span class="caption danger">"Ruled out"</span> }
      <b class="points">{wording.points(outcome.score(bench.weights))}</b>
      <span class="bar">
        for measure in Measure.all {
          <span
            class="hatch {measure.name}"
            style.width="{(outcome.share(bench.weights, measure) * 100.0 / highest).round_to(1)}%"
          ></span>
        }
      </span>
    </button>
  </li>
}
