// A weight's slider, and all that's kept about a gesture on it. A mouse or a key saves at every
// move. A finger saves only as it lifts, since the browser may yet take the touch for a scroll.
import ../bench
import ../rules/measures { Measure }
import ../rules/scoring { Weight, max_weight }
import ../rules/study { Study }

// The browser moves a slider as soon as a finger lands on it, even one that goes on to scroll. So
// where it landed counts only if it lifts from there, as a tap.
type Finger = absent | landed(Weight?) | moving | scrolling

// Where each finger has slid its weight to.
var unsaved_weights = Map<Measure, Weight>()

// The last save of a gesture that's still going on. All of a gesture's saves are one step to undo.
data LastSave { measure: Measure, revision: Int }

var last_save: LastSave? = none

pub fn with_unsaved_weights(take given: Study) -> Study {
  for measure, weight in @unsaved_weights { given.weights.set(measure, weight) }
  given
}

pub view Slider(measure: Measure, weight: Weight) {
  var finger = Finger.absent

  fn slide(to: Weight) {
    match @finger {
      :absent => save(measure, to)
      :landed(_) => @finger = :landed(to)
      :moving => @unsaved_weights[measure] = to
      :scrolling => {}
    }
  }

  fn let_go() {
    if @finger is :landed(some(tapped)) { @unsaved_weights[measure] = tapped }
    if @unsaved_weights.swap_remove(measure) is some(reached) { save(measure, reached) }
    end_step()
  }

  // A finger that lifts has let go by now, so this drops only a scroll or an interrupted touch.
  fn end_touch(next: Finger) {
    _ = @unsaved_weights.swap_remove(measure)
    @finger = next
  }

  // on.change can't mark the end of a sweep, since a key that's kept down sends it at every step.
  <input
    type="range"
    aria-label="{measure.label} weight"
    min="0"
    max={max_weight}
    value={weight}
    on.input={slide(value)}
    on.touchstart={@finger = :landed(none)}
    on.touchmove={if @finger is :landed(_) { @finger = :moving }}
    on.pointercancel={if @finger != :absent { end_touch(:scrolling) }}
    on.touchend={end_touch(:absent)}
    on.touchcancel={end_touch(:absent)}
    on.pointerup={let_go()}
    on.keyup={end_step()}
    on.blur={end_step()}
  />
}

fn save(measure: Measure, weight: Weight) {
  joins = if @last_save?.measure == measure { @last_save?.revision } else { none }
  @last_save = LastSave { measure, revision: bench.set_weight(measure, weight, joins) }
}

fn end_step() { @last_save = none }
