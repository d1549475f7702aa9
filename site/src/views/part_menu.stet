// A library's callout, which opens a menu of the places that it could go.
import icons { Icon }
import widgets/menus
import ../bench
import ../drawing/stack { Part }
import ../rules/packaging { Letter, Option, Source }
import ../rules/picking
import ../rules/study { Study }
import ../wording
import ./shown

pub fn move(letter: Letter, library: Int, to: Source) {
  bench.change(it => it.option(letter).move(library, to))
}

pub view PartMenu(option: Option, part: Part) {
  library = part.library

  <menus.Menu
    class="plain part-button"
    aria-label="Move {library.name} in option {option.letter.label}"
    aria-description={part.source.place}
  >
    view label() {
      <span class="balloon">"{part.number}"</span>
      <span class="name">{library.name} <small>"{library.size.with_commas()} MB"</small></span>
      <Icon name={icons.chevrons_up_down}/>
    }
    for source in Source.all {
      <menus.RadioItem
        checked={source == part.source}
        class="to-{source.name}"
        on.click={move(option.letter, library.id, source)}
      >
        {source.place}
        <small class="move-score">
          {score_after_move(shown.study, option, library.id, source)}
        </small>
      </menus.RadioItem>
    }
  </menus.Menu>
}

fn score_after_move(given: Study, option: Option, library: Int, to: Source) -> Text {
  outcome = picking.after_move(given, option, library, to)
  if outcome.is_eligible() {
    "{wording.points(outcome.score(given.weights))} points"
  } else {
    "ruled out"
  }
}
