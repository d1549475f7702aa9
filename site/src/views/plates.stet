// The options, side by side like the plates of a workshop manual.
import ../bench
import ../rules/scoring { Outcome }
import ./exploded { Exploded }

pub view Plates() {
  <div class="plates">
    for outcome in bench.outcomes key outcome.option.letter { <Plate outcome={outcome}/> }
  </div>
}

view Plate(outcome: Outcome) {
  option = outcome.option

  <article class="plate option-{option.letter.name}" aria-label="Option {option.letter.label}">
    <header>
      <span class="letter">{option.letter.label}</span>
      <h3>{option.name}</h3>
    </header>
    <Exploded option={option}/>
  </article>
}
