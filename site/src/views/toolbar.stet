// The buttons that act on the whole study.
import icons { Icon }
import ../bench

pub view Toolbar() {
  <div class="row tools">
    <button class="ghost" disabled={not bench.can_undo} on.click={bench.step_back()}>
      <Icon name={icons.undo_2}/>"Undo"
    </button>
    <button class="ghost" disabled={not bench.can_redo} on.click={bench.step_forward()}>
      <Icon name={icons.redo_2}/>"Redo"
    </button>
  </div>
}
