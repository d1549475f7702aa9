// The study that's on the workbench. It's saved in the browser, and every change to it goes
// through this file, so that it can be undone.
import storage
import extra/undo
import widgets/toasts
import ./example
import ./rules/measures { Measure }
import ./rules/packaging { Option }
import ./rules/picking
import ./rules/scenario as scenarios { OutOfDate }
import ./rules/scoring { Weight }
import ./rules/study as studies { Study }
import ./unread_save

const study_key = "study"
const out_of_date = "That part of the study has been edited meanwhile."
const unsound = "The year is full, or a library has been removed."

live saved = storage.slot(
  study_key,
  example.first_study(),
  from_text: studies.parse,
  on.outside_change: forget_history(),
)

live other_tabs = storage.watch(study_key, on.outside_change: read_again())

task look_at_the_save {
  unread_save.adopt_old_copy(study_key)
  report_unreadable()
}

var history = undo.History<Study>.new(max_steps: 200)

// Counts the saves, whether this tab made them or heard of them.
var revision = 0

pub live saved_study = @saved.value
pub live can_undo = @history.can_undo()
pub live can_redo = @history.can_redo()

// An edit and the holds that it picks are one step to undo. `news` is shown unless it's refused.
pub fn change(make_change: fn(edit Study) fails OutOfDate, news: Str? = none) {
  (before, edited) = propose(make_change, news) else return
  take_step(before, picking.after_edit(before, edited))
}

// A whole study comes with its own holds, so this picks none.
pub fn replace_with(make_study: fn(Study) -> Study, news: Str? = none) {
  (before, next) = propose(it => it = make_study(it), news) else return
  take_step(before, next)
}

// Returns the newest study and what the change makes of it, or none if there's nothing to save.
// A form can be out of date, as when another tab has removed a library that it names.
fn propose(make_change: fn(edit Study) fails OutOfDate, news: Str?) -> (Study, Study)? {
  seen = copy @saved.value
  before = newest()

  // Controls name a library by its id and an option by its letter, and both are used again.
  if before.scenario.libraries != seen.scenario.libraries
      or as_entered(before) != as_entered(seen) {
    refuse(out_of_date)
    return none
  }

  var next = copy before
  make_change(edit next) catch _ {
    refuse(out_of_date)
    return none
  }

  if not next.is_sound() {
    refuse(unsound)
    return none
  }

  if news is some(text) { toasts.show(text) }
  if next == before { none } else { (before, next) }
}

fn take_step(before: Study, next: Study) {
  @history.record(before)
  save(next)
}

// A picked hold follows the rest of the study, so it's no sign that the options have been edited.
fn as_entered(given: Study) -> List<Option> {
  given.options.map(it => if it.wants_best_hold { Option { ..it, hold: 0 } } else { it })
}

pub fn refuse(reason: Str) { toasts.show("Nothing was changed. {reason}", kind: :error) }

pub fn step_back() {
  var next = newest()
  if @history.undo(edit next) { save(next) }
}

pub fn step_forward() {
  var next = newest()
  if @history.redo(edit next) { save(next) }
}

// Returns the revision that it saves. Pass that as `joins` to make the next weight part of the same
// step to undo, which it is unless something else has been saved in between.
pub fn set_weight(measure: Measure, weight: Weight, joins: Int?) -> Int {
  before = newest()
  if joins != @revision { @history.record(before) }
  save(before.with_weight(measure, weight))
  @revision
}

// Another tab may have saved since this one last heard.
pub fn newest() -> Study {
  read_again()
  @saved.value
}

fn read_again() {
  @saved.read_again()
  report_unreadable()
}

fn report_unreadable() {
  unread_save.observe(if @saved.is_unreadable { Storage.get(:local, study_key) } else { none })
}

fn save(next: Study) {
  @saved.set(next)
  report_unreadable()
  @revision += 1
}

// Otherwise Undo would erase another tab's work.
fn forget_history() {
  @history.clear()
  @revision += 1
}
