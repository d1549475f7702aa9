// The options, side by side like the plates of a workshop manual.
import ../rules/measures { Measure }
import ../rules/ranking
import ../rules/scoring { Outcome }
import ../wording
import ./chapter { Chapter }
import ./exploded { Exploded }
import ./job_card
import ./option_menus { AddOption, OptionMenu }
import ./requirements { RequirementFields, Reasons }
import ./shown

pub view Plates() {
  <Chapter
    number={1}
    title="The options"
    hint="Drag a library into or out of a package, or click its name. Click any figure for the events behind it."
  >
    view buttons() { <AddOption/> }
    <RequirementFields/>
    if shown.outcomes.is_empty() {
      <p class="empty">"There's nothing on the bench. Add an option."</p>
    }
    <div class="plates" class.four={shown.outcomes.size == 4}>
      for outcome in shown.outcomes key outcome.option.letter { <Plate outcome={outcome}/> }
    </div>
  </Chapter>
}

view Plate(outcome: Outcome) {
  option = outcome.option

  <article
    id="plate-{option.letter.name}"
    class="plate option-{option.letter.name}"
    class.winner={shown.winners == [option.letter]}
    aria-label="Option {option.letter.label}"
  >
    <header>
      <span class="letter">{option.letter.label}</span>
      <h3>{option.name}</h3>
      <OptionMenu option={option}/>
    </header>
    <div class="result">
      <button
        class="plain score"
        data-tip="See the events behind this score"
        on.click={job_card.open(option.letter)}
      >
        <b>{wording.points(outcome.score(shown.weights))}</b> <span>"points"</span>
      </button>
      <Place outcome={outcome}/>
    </div>
    <div class="costs">
      for measure in Measure.all { <Cost outcome={outcome} measure={measure}/> }
    </div>
    <div class="remarks" class.failed={not outcome.is_eligible()}>
      <Reasons outcome={outcome}/>
      if outcome.is_eligible() and not shown.outcomes.all(it => it.is_eligible()) {
        <p>"Meets every requirement"</p>
      }
    </div>
    <Exploded key={option.letter} option={option}/>
  </article>
}

view Place(outcome: Outcome) {
  if not outcome.is_eligible() {
    <span class="place caption stamp rejected">"Ruled out"</span>
  } else if shown.winners.has(outcome.option.letter) {
    <span class="place caption stamp">
      if shown.winners.size == 1 { "Winner" } else { "Tied first" }
    </span>
  } else {
    <span class="place caption">
      {wording.ordinal(ranking.place(outcome, shown.outcomes, shown.weights))}
    </span>
  }
}

view Cost(outcome: Outcome, measure: Measure) {
  amount = outcome.costs.get(measure)

  <button
    class="plain cost {measure.name}"
    data-tip={meaning(measure)}
    on.click={job_card.open(outcome.option.letter, measure: measure)}
  >
    <span class="caption">{measure.label}</span>
    <b>{wording.tenths(amount)}</b>
    <small>{wording.unit(amount, measure)}</small>
  </button>
}

table meaning(measure: Measure) -> Literal {
  :rebuilds => "Packages that you build in the year. Click for the events."
  :labor    => "Hours of your own work in the year. Click for the events."
  :download => "What each user downloads in updates. Click for the events."
  :waiting  => "Days that users wait, added up over every fix. Click for the events."
}
