// An offer to pick the ticked holds again.
import ../bench
import ../rules/picking
import ./shown

// This isn't an edit, since an edit would see the new holds as changes and search for them again.
fn pick_again() { bench.replace_with(picking.picked_again) }

// An offer comes and goes as a weight moves, and mustn't shift the slider that she's moving. So
// while any hold is picked, this keeps room for the `longest` reason, whether or not there is one.
pub view Repick(reason: Text?, longest: Text, ...div) {
  if not shown.picks_any_hold { return }

  <div class="repick" data-longest={longest} ...>
    if reason is some(text) {
      <div class="offer">
        <p>{text}</p>
        <button class="small" on.click={pick_again()}>"Pick again"</button>
      </div>
    }
  </div>
}
