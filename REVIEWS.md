# Reviews

## 2027-01-08, after "Let the page pick the hold"

No wrong cost, score, pick or tipping point was found. There are two small bugs, both on a touch screen.

### What was tried

All of it was on the built page in Chromium. Touch was emulated, and no real phone was tried.

- **120 random studies,** of up to 120 events, against a separate day-by-day model of README.md's rules. Each was given a budget edit, a library's move and Undo. Costs, scores, who's ruled out, winners, tipping points, offered scores and the 261 picks of the budget edits all agreed.
- **Odd input:** numbers with commas, exponents and other digits; long, blank and emoji names; very large estimates, with budgets of 1 and 99,999; and files that were cut short, doubled, nested, empty or began with a byte order mark.
- **Keeping work:** "Export, then replace" and reopening the file; a damaged save; full storage; double clicks; coming back by the Back button; and a second tab editing or removing what the first was typing in.
- **Speed:** with 120 events, 12 libraries and six ticked options, a step of a drag or a slider took about 50 ms.

### Bugs, worst first

1. **On a phone, scrolling past a slider changes her weight, and can change the winner.**
   - Input: the example, on a touch screen 390 pixels wide. Put a finger on the Download track, about four fifths along and well clear of its handle, and swipe straight up to scroll.
   - Right answer: the page scrolls, and Download stays 25, since she didn't slide anything.
   - What it did: the page scrolled, and Download became 81 and was saved, with no message. "Shared runtime wins" became "System libraries wins". Undo mends it if she notices, but not after a reload. A bare slider in Chromium moves in the same way.
2. **That change and her next sweep of the slider are one step to undo.**
   - Input: after bug 1, sweep Download sideways from 81 to 50, and press Undo.
   - Right answer: 81, since README.md says that one sweep is one change.
   - What it did: it went to 25, with nothing left to undo.

### For the owner to decide

README.md gives the rule behind each of these, so they aren't counted as bugs.

1. **After a weight moves, the page can name a winner that would lose with "Best" holds.** This is README.md's open question.
   - From the example, remove C, turn sharing on, tick B's Best, and slide Waiting to 0. The page says that A wins by 23.8 points, at 43.3 to 67.1, with B's box still ticked and its hold locked at 0.
   - With its best hold, 86, B wins, at 38.0. The bands and tipping points don't allow for that: before the slide, Waiting names no change on the way down.
   - The only sign is the note under the last slider. It doesn't say that the winner would change, and in a window of 1366 by 650 it's out of sight.
   - Now rename the library TLS to OpenSSL. That picks again, so a change of name alters B's costs and makes it the winner, with no message.
2. **"Sketch a year" replaces her events and their critical marks with no question,** though Reset and Open ask. Only Undo brings them back, and a reload or any edit in another tab ends that.
3. **Time away past December 31 doesn't cover January.** With 60 days away from Dec 27, B's fix of Jan 19 still waits just 2 days. So a winter break has to be entered as two events, and its form doesn't say so.
4. **A field isn't saved until Enter or leaving it,** and a reload before then loses the entry with no warning. Ctrl+Z inside a field is such an entry: set B's "Each build" to 7, press Enter and then Ctrl+Z, and the field shows 1.5 while the scores still use 7.
5. **Hours written as "2.50" are refused,** with the notice that hours go in tenths, though that's a whole number of tenths.

## 2027-01-08, a second look

No wrong cost or score was found on a card. There are three bugs: the timeline can show a wrong number, and two are small slips in editing. The code is the same as in the review above, so its two bugs still stand.

### What was tried

All of it was on the built page in Chromium, with touch emulated.

- **Cards and the timeline,** on 40 random studies of 0 to 120 events, against a separate day-by-day model. Every page of every tab of 120 cards agreed: dates, costs, points, what the working adds up to, and the notes on shipping. So did the days and numbers of the timeline's marks and waits. With sharing on, none overlapped.
- **Undo:** 149 random edits, all undone and all redone, with the fields and the page's text compared at each step. Also Ctrl+Z on a slider, a select, an open menu, in the middle of a drag and with a Cyrillic key.
- **Editing:** forms by the keyboard; an unfinished entry followed by a drag, Export or Undo; dragging and swiping by touch; and German and French numbers.
- **Surroundings:** widths from 320 to 1,920 pixels with long names and large figures, printing, high contrast, and storage that's blocked or cleared.

### Bugs, worst first

1. **With sharing off, the timeline runs nearby waits together into one wrong number.**
   - Input: the example, in a window 1366 pixels wide. Add an urgent fix to UI toolkit on Mar 15, three days after the one to Image decoder.
   - Right answer: two waits for each option, of 5 days for A, 2 for B and 8 for C. The legend says "Users wait this many days".
   - What it did: A has one bar marked "55", and C one marked "88". B's reads "22". The costs and scores aren't affected.
   - Sketching a year of 36 fixes does it too: B's waits from Jul 27 and Aug 6, which its card gives as 15 and 5 days, read "155". README.md promises separate rows only under "Sharing updates", but sharing is off on a first visit.
2. **Choosing an event's month by the keyboard can change its day.**
   - Input: open an event on May 31. In Month, type "jul", or press Down twice.
   - Right answer: Jul 31, since July has that day and she changed only the month.
   - What it did: Day became 30. The form shows that, but nothing points it out. Going from Jul 31 to October likewise saved Oct 30.
3. **A click is lost if it follows a limit that changes who's ruled out.**
   - Input: the example. Tick "No wait over", and enter 30. Type 3 in its place, and without pressing Enter, click TLS in B's drawing.
   - Right answer: the limit is saved and the menu opens, as it does if she types 31.
   - What it did: the menu didn't open.

### For the owner to decide

1. **A stray space brings back the ambiguous verdict.** Rename A "Shared runtime ", with a space at the end. The page says "Shared runtime wins. It leads Shared runtime by 2.5 points", and the tipping points have no letters either. The rule adds a letter only for "exactly the same" name, but these two look the same.
2. **A name of over 40 characters is refused with just "This isn't valid",** and is dropped when she leaves the field. "Distribution packages for Debian, Fedora and Arch" is one. Neither the notice nor README.md gives the limit.
3. **In high contrast, and in print without background graphics, the charts lose their marks.** The sliders have no tracks or bands, and the timeline has no rebuild marks or wait bars. The figures and sentences remain.
4. **Clearing the site's data also wipes the study from a tab that's open.** It turns into the example at once, and Undo is disabled, so she has no chance to export it. A save that can't be read leaves an open tab's study alone.
