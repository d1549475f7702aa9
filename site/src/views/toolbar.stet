// The buttons that act on the whole study.
import icons { Icon }
import uploads
import widgets/toasts
import ../bench
import ../example
import ../rules/study
import ./replacing
import ./shown

// The largest study that the page can hold is a small fraction of this.
const max_file_bytes = 1_000_000

action open_file(file: File) {
  queue if running

  text = if Files.size(file) <= max_file_bytes { await Files.read_text(file) } else { none }
  if text is some(found) and study.parse(found) is some(opened) {
    replacing.offer(opened, :file)
  } else {
    toasts.show("That file isn't a study from this page. Nothing was changed.", kind: :error)
  }
}

pub view Toolbar() {
  <div class="row tools">
    <button class="ghost" disabled={not bench.can_undo} on.click={bench.step_back()}>
      <Icon name={icons.undo_2}/>"Undo"
    </button>
    <button class="ghost" disabled={not bench.can_redo} on.click={bench.step_forward()}>
      <Icon name={icons.redo_2}/>"Redo"
    </button>
    <button class="ghost" on.click={replacing.download(shown.study)}>
      <Icon name={icons.download}/>"Export"
    </button>
    <uploads.FileButton
      class="ghost"
      accept=".json"
      multiple={false}
      on.files={for file in value { open_file(file) }}
    >
      <Icon name={icons.folder_open}/>"Open"
    </uploads.FileButton>
    <button class="ghost" on.click={replacing.offer(example.first_study(), :example)}>
      <Icon name={icons.rotate_ccw}/>"Reset"
    </button>
  </div>
}
