// An offer to pick the ticked holds again.
import ../bench
import ../rules/picking
import ./shown

// An offer comes and goes as a weight moves, and mustn't shift the slider that she's holding. So
// while any hold is picked, this keeps room for the `longest` reason, whether or not there is one.
pub view Repick(reason: Text?, longest: Text, ...div) {
  if not shown.picks_any_hold { return }

  <div class="repick" data-longest={longest} ...>
    if reason is some(text) {
      <div class="offer">
        <p>{text}</p>
        <button
          class="small"
          on.click={bench.change(it => it = picking.picked_again(it), picks_holds: false)}
        >
          "Pick again"
        </button>
      </div>
    }
  </div>
}
