// The latest save that couldn't be read. It's kept apart from the study, so that no edit, Reset,
// Open or Undo touches it.
import storage
import ./rules/salvage { Salvage }

live kept = storage.slot("salvage", Salvage {})

pub live offered = @kept.value.offered

pub fn observe(found: Text?) { revise(it => it.observe(found)) }

pub fn dismiss(seen: Str) { revise(it => it.dismiss(seen)) }

// A slot copies unreadable text to "KEY.unread", then "KEY.unread.2" and so on, as it saves over
// it. An earlier version of this page left nothing else, so the last of those is offered, once.
pub fn adopt_old_copy(key: Str) {
  if @kept.found is not none { return }
  copies = Storage.keys(:local).filter(it => it.starts_with("{key}.unread"))
  latest = copies.max_by(it => (it.size, it[..])) else return
  @kept.set(Salvage { offered: Storage.get(:local, latest) })
}

// This runs at every edit, so it saves only if there's a difference.
fn revise(make_change: fn(edit Salvage)) {
  @kept.read_again()
  var next = copy @kept.value
  make_change(edit next)
  if next != @kept.value { @kept.set(next) }
}
