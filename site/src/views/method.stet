// The chapter that says how the costs are worked out. It has to agree with rules/prices.stet.
import ./chapter { Chapter }

pub view Method() {
  <Chapter
    number={4}
    title="The method"
    hint="What the figures assume, so that you can judge them."
  >
    <dl>
      <Rule title="A release">
        "You refresh each bundled library and rebuild. Users download the package, or the share of it that an update needs."
      </Rule>
      <Rule title="An urgent fix">
        "If the library is bundled, you patch it and rebuild, and users wait for you, even while you're away, and then for the days to publish. "
        "Otherwise they wait for its supplier, and download just that library."
      </Rule>
      <Rule title="A system upgrade">
        "You try the application on it. If a system library that you use has changed, users wait while you port and rebuild, and then for the days to publish. "
        "A new runtime costs a move, a rebuild and its download, but nobody waits."
      </Rule>
      <Rule title="The score">
        "Each cost is measured against your budget, and never against the other options. "
        "So adding or removing an option can't reorder the rest."
      </Rule>
      <Rule title="An offline install">
        "Every library has to be in the package or preinstalled. The shared runtime always has to be fetched."
      </Rule>
      <Rule title="What's counted">
        "Download is one user's updates, each rounded up to a tenth of a megabyte, without the first install. "
        "Each event is costed by itself, so two waits that overlap both count in full. "
        "Time away past December 31 doesn't cover January."
      </Rule>
    </dl>
  </Chapter>
}

view Rule(title: Str, children: view()) {
  <div><dt class="caption">{title}</dt><dd>children()</dd></div>
}
