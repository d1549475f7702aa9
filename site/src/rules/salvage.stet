// What's kept of a save that couldn't be read.
import json { Json }

pub data Salvage {
  // The text that the warning offers. There's no warning without it.
  offered: Text? = none,
  // The save at the last look, if that was unreadable. It's still there after its warning has been
  // dismissed, until her next change, and mustn't be taken for a new one.
  last_found: Text? = none,
}

pub Salvage is Json

// `found` is the save's text if that can't be read, and otherwise none.
pub fn Salvage.observe(edit self, found: Text?) {
  // She never loses a warning that she hasn't dismissed, and a new unreadable save is on offer.
  claim if old @offered is not none { @offered is not none }
  claim if found is not none and found != old @last_found { @offered == found }

  if found is not none and found != @last_found { @offered = found }
  @last_found = found
}

// Another text may have taken the place of the one that she saw.
pub fn Salvage.dismiss(edit self, seen: Str) {
  if @offered == seen { @offered = none }
}
