// The terms that explaining.stet's claims are stated in, and a lemma about text.
part of explaining

// What a sentence has to say for her to learn of a breach, however the rest of it is worded.
spec fn tells_of(reason: Str, breach: Breach, breaches: [Breach], scenario: Scenario) -> Bool {
  match breach {
    :needs_network(name, source) => tells_of_fetch(reason, name, source)
    :too_slow(_, wait, _) => tells_of_wait(reason, wait, breaches, scenario)
    else => tells_of_other(reason, breach)
  }
}

spec fn tells_of_fetch(reason: Str, name: Str, source: Source) -> Bool {
  opaque
  reason.starts_with("No offline install")
    and reason.contains(name)
    and reason.contains(supplier(source))
}

// It names a wait that's at least as long as this one, and counts all that are too long.
spec fn tells_of_wait(reason: Str, wait: Int, breaches: [Breach], scenario: Scenario) -> Bool {
  opaque
  count = breaches.count(it => it is :too_slow(_, _, _))
  (count == 1 or reason.contains(" {count} waits")) and any named in breaches {
    named is :too_slow(event, longest, most)
      and longest >= wait
      and reason.contains(event_title(event, scenario))
      and reason.contains(excess(longest, most, :waiting))
  }
}

spec fn tells_of_other(reason: Str, breach: Breach) -> Bool {
  opaque
  match breach {
    :not_supplied(name, source) => reason.contains(name) and reason.contains(supplier(source))
    :not_sandboxed => reason.contains("no sandbox")
    :too_large(size, most) => reason.contains(excess(size * 10, most, :download))
    :too_much_work(labor, most) => reason.contains(excess(labor, most, :labor))
    else => false
  }
}

proof fn stays_in(before: [u8], middle: [u8], after: [u8], part: [u8]) {
  require middle.contains(part)
  claim (before + middle + after).contains(part)
}
