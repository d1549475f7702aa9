// How Reset and Open put another study in the place of hers, and the question that they ask first.
import browser
import json
import widgets/dialog
import ../bench
import ../example
import ../rules/study { Study }
import ../unread_save

pub table Origin | question: Str                          | news: Str {
  example        | "Replace your study with the example?" | "This is the example."
  file           | "Replace your study with this file?"   | "The file is open."
}

pub type Answer = cancel | replace | export_first

var asking: Origin? = none
var answer = Answer.cancel

pub fn download(given: Study) {
  Files.download(File([json.encode(given)], "packaging-study.json"))
}

// A file that's read while a question is open waits, and gets a question of its own.
pub action offer(next: Study, origin: Origin) {
  queue if running

  present = bench.newest()
  if present != next and present != example.first_study() {
    unread = copy unread_save.offered
    chosen = await ask(origin)
    if chosen == :cancel { return }
    if not is_unchanged(present, unread) {
      return bench.refuse("Another tab changed the study while the question was open.")
    }

    if chosen == :export_first { download(present) }
  }

  replace_study(present, next, origin)
}

// A save that can't be read leaves this tab's study as it was, and shows only as a new warning.
fn is_unchanged(seen: Study, unread: Text?) -> Bool {
  bench.newest() == seen and (unread_save.offered is none or unread_save.offered == unread)
}

fn replace_study(present: Study, next: Study, origin: Origin) {
  comfort = if next == present { "" } else { " Undo brings back what you had." }

  // A file has to give the costs that she exported, even if she had moved a weight since a pick.
  bench.replace_with(_ => next, news: "{origin.news}{comfort}")
}

fn ask(origin: Origin) -> Answer {
  @asking = origin
  await until @asking is none
  @answer
}

fn choose(chosen: Answer) {
  @answer = chosen
  @asking = none
}

pub view Question() {
  origin = @asking else return

  <dialog.AlertDialog aria-label={origin.question} on.close={choose(:cancel)}>
    <h2>{origin.question}</h2>
    <p>"Undo can bring yours back, but not after a reload. Export it to keep a copy."</p>
    <footer>
      <button autofocus on.click={choose(:cancel)}>"Cancel"</button>
      <button class="danger" on.click={choose(:replace)}>"Replace"</button>
      <button class="primary" on.click={choose(:export_first)}>"Export, then replace"</button>
    </footer>
  </dialog.AlertDialog>
}
