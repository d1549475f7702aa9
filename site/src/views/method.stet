// The chapter that says how the costs are worked out. It has to agree with rules/prices.stet,
// rules/timetable.stet and rules/picking.stet.
import ./chapter { Chapter }

pub view Method() {
  <Chapter
    number={4}
    title="The method"
    hint="What the figures assume, so that you can judge them."
  >
    <dl>
      <Rule title="A release">
        "You refresh each bundled library and rebuild. Users download the package, or the share of it that an update needs."
      </Rule>
      <Rule title="An urgent fix">
        "If the library is bundled, you patch it and rebuild, and users wait for you, even while you're away, and then for the days to publish. "
        "Otherwise they wait for its supplier, and download just that library."
      </Rule>
      <Rule title="A system upgrade">
        "You try the application on it. If a system library that you use has changed, users wait while you port and rebuild, and then for the days to publish. "
        "A new runtime costs a move, a rebuild and its download, but nobody waits."
      </Rule>
      <Rule title="The score">
        "Each cost is measured against your budget, and never against the other options. "
        "So adding or removing an option can't reorder the rest."
      </Rule>
      <Rule title="An offline install">
        "Every library has to be in the package or preinstalled. The shared runtime always has to be fetched."
      </Rule>
      <Rule title="What's counted">
        "Download is one user's updates, each rounded up to a tenth of a megabyte, without the first install. "
        "Unless you share updates, each event pays for its own rebuild. Two waits that overlap both count in full. "
        "Time away past December 31 doesn't cover January."
      </Rule>
    </dl>
    <h3>"With “Share updates” on"</h3>
    <dl><SharingRules/><PickingRules/></dl>
  </Chapter>
}

view SharingRules() {
  <Rule title="When work is ready">
    "An option's work is the events that make it rebuild. A release is ready on its own day, even if you're away. "
    "Other work is ready once your days to rebuild, and any days away, have passed."
  </Rule>
  <Rule title="When it's due">
    "Work is due on the day it's ready, unless it's held for the first release on or after that day. "
    "If the year has no release left, nothing is held."
  </Rule>
  <Rule title="What's held">
    "A fix that isn't critical is held if that release is at most the option's hold after it's ready. "
    "A move to a new runtime is held however far off the release is, unless the same upgrade breaks one of the option's system libraries."
  </Rule>
  <Rule title="When an update ships">
    "It ships on the earliest day that unshipped work is due, and carries all that's ready by then, so held work may leave early. "
    "This repeats until none is left, past December 31 if need be."
  </Rule>
  <Rule title="Which event pays">
    "An update's builds, building hours and package download are charged once: to its release, or else to its earliest event. "
    "Between equals, it's the one added first. Every event keeps its other labor and downloads."
  </Rule>
  <Rule title="How long users wait">
    "They wait for the same events, from the event's day to the update's, and then for the days to publish. "
    "Days held count toward “No wait over”. A fix from the system or the runtime is unchanged, critical or not."
  </Rule>
}

view PickingRules() {
  <Rule title="The best hold">
    "With “Best” ticked, an option's hold is the whole number from 0 to 90 that gives it the lowest exact score. "
    "Only holds that leave it allowed count, unless none does, and then all count. Between equals, it's the shortest."
  </Rule>
  <Rule title="When it's picked">
    "It's picked when you tick the box, and again when you change that option, the year, the libraries, the estimates, the budgets or the requirements. "
    "Renaming a library or an option picks nothing. "
    "Weights leave the costs alone, so moving one picks nothing. If another hold is then the best, the page offers to pick again."
  </Rule>
  <Rule title="Until it's picked again">
    "The winner, the bands and the tipping points are for the present holds. "
    "If picking again would change who wins, the verdict says so, and names who would win or tie."
  </Rule>
}

view Rule(title: Str, children: view()) {
  <div><dt class="caption">{title}</dt><dd>children()</dd></div>
}
