# Reviews

## 2027-01-09, at b9bdd6c (after renaming)

One bug was found. Everything below was seen on the built page, in Chromium.

### Bug: a tab that's listening can silently undo a name given in another tab

**Input.** Open a saved game in two tabs. In tab A, choose 30 days a minute and press Listen. In
tab B, press Ember's pencil, type "Old Copper", and press Enter just as A reaches midnight.

**The right answer.** Both tabs show Old Copper, and A pauses. The ticket says "A name that I give
stays with that insect, through any moves and reloads, until I rename it". README.md says that
renaming "pauses any other tab", and that the last tab to make a move takes over.

**What the page did.** B's dialog closed as if all were well, and at times the new name showed for a
moment. Then both tabs and the save had the old name, A went on listening, and there was no notice.

- With Enter pressed at random moments, 8 of 296 renamings were lost, whether A was hidden or in a
  window of its own. Each time, A had just passed midnight.
- It's rarer at one day a minute, but 2 of 12 tries that were aimed at midnight were lost.
- A yes to "Start over?" in B was undone in the same way, in 3 of 6 aimed tries at 30 days a minute.

### For the owner to decide

1. **Should taking over from a listening tab turn time back?** Listen in A at six days a minute from
   day 13, 00:00, and rename Ember in B at 11:00. Both tabs go back to 00:00, the chart loses 6 h 28
   of song, and Sorrel's "Heard today" goes from 08:17–11:00 to "Nothing yet". README.md has B take
   over "from the latest save", which can be five seconds old. But the ticket says that renaming
   changes no clock, chart or "Heard today".
2. **Should names that look blank, or look alike, be refused?** A pasted zero-width space (U+200B)
   is accepted as a whole name, and the page later asks "Set  free?". Two nymphs can both show as
   "Zoë", if one has U+00EB and the other an e with U+0308. README.md lets names differ "at all",
   but its reason for unique names is that a question has to say which insect it means.
3. **Should a parent's name be free for reuse while its clutch is in the tray?** Pair Ember and
   Sorrel, and let the eggs hatch. Rename Ember "Tom", set it free, and rename the nymph Bramble
   "Tom". Its own tray then says "Nymphs of Tom and Sorrel". README.md allows this.
4. **Should two tabs share a game that has never been saved?** On a first visit, tick Ember and open
   its pencil in A, and then press "Keep drawn" in B. A loses the tick, and refuses the name because
   "this insect is no longer in it", though cage 1 still shows Ember.

### Tried, with nothing wrong

- Seventy days of random lamps, shades, part days and swaps, against a model written apart from the
  page. The chart, all nine forecast days, the menus' figures and the jars' next songs agreed to the
  minute. Five cages under 18 hours of light were rightly called settled.
- Names with quotes, braces, tabs, wide spaces, joined emoji (16 and 17 of them), Devanagari and
  3,000 accents, each through a reload. Long names on a screen 340 pixels wide.
- Double clicks on Shelve, Swap and Rename, a held Enter, and shortcuts in a menu and in the dialog.
- Full storage, which gets a notice, and the fastest pace with eight weeks of chart and a menu open.
- A tab that was frozen, or left and regained by Back, while another renamed and skipped. Paused or
  listening, it caught up and saved over nothing.

### What's called proved

In a scratch copy, three slips together left all 172 claims proved: a clutch bred from one of its
mates alone, young whose inner day is up to 80 minutes from their parents' average (it should be 12),
and a dialog that always renames cage 1's singer. README.md called the second of these rules proved,
and didn't name the other two as gaps.

## 2027-01-09, at 3151adb (a second look at the same code)

This review looked at touch, hidden tabs, older pages and long play, and found two bugs. Everything
below was seen on the built page, in Chromium. The phone was Chromium's touch emulation, 390 pixels
wide, and not a real one. A swipe is a finger that's put down and drawn 160 pixels straight up, to
scroll the page. The bug in the review above is still open.

### Bug 1: scrolling past a slider on a phone changes the shade or the lamp

**Input.** In a new game, choose Juniper. Swipe, starting on the middle of the "Lit at" slider.

**The right answer.** The page scrolls, and the lamp stays at 20:00–21:30. The keeper only meant to
scroll. The rail just above puts its lamp back after the same swipe, and README.md counts
"interrupted gestures" among what's tested.

**What the page did.** It scrolled, and moved the lamp to 11:50–13:20 for good, with no notice and
no way to undo it. Juniper's drift went from 1 min earlier a day to 21 min.

- It happens whether time is passing or not, and on the other sliders too. A swipe from Sorrel's
  shade slider changed 06:00–18:00 to 11:40–18:00, which lasted through a reload.
- With "Unbroken for 6 days, 6 in the dark" (see bug 2), a swipe from "Burns for" set a lamp to
  three hours. The next midnight ended the dark run, and the last aim wasn't awarded.
- A bare `<input type="range">` does the same in Chromium, so the owner may choose to live with it.

### Bug 2: scrolling past the rail while listening lights the cage, and the chart keeps it

**Input.** In a new game, skip to midnight, choose Pip and press Listen, at one day a minute. At
once swipe, starting on the left end of the rail, at about 00:20.

**The right answer.** The page scrolls, Pip's cage stays dark, and day 13 has 15 h 22 of song, as it
does without the swipe. SPEC.md says that in constant darkness an insect "repeats its inherited
period to the minute", and the keeper hung no lamp.

**What the page did.** It scrolled, and the panel still said "No daylight" and "Unlit". But the
logbook has the cage lit from 00:10 to 00:13. Pip's "Heard today" was "00:00–00:10, 00:13–00:59",
its clock had moved, and day 13 ended with 15 h 19. All three tries cost two or three minutes.

- It can cost an aim. In a save edited to have six dark singers that cover the day, skip to
  "Unbroken for 6 days, 6 in the dark", listen, and make that swipe. The seventh midnight ended the
  dark run. Without the swipe, it awarded "Keep it for a week in the dark".
- Of 100 swipes from random places on the rail, 3 lit Ember's dark cage at one day a minute, and 7
  at thirty. The same swipe during a pause left the lamp as it was.

### For the owner to decide

1. **Should a hidden tab that isn't muted nearly stop during a long silence?** With both trays
   hatched, move Bramble, Fennel and Wick into the katydids' cages, leave every shade open, and skip
   ten days. Nobody then sings from 16:03 to 08:17. Listen at one day a minute, and hide the tab.
   In six minutes, 2 days and 5 hours passed, and for two minutes running only 48 minutes passed in
   each. README.md gives this gap under "A muted, hidden tab", and otherwise says that listening
   "goes on in a background tab". With the opening six singers, a hidden tab kept time.
2. **Should a pinch that has a finger on the rail hang a lamp?** In a new game, spreading two
   fingers there didn't zoom, and left Ember's lamp set to 04:00–05:00.
3. **Should the rail show in a high-contrast theme?** With forced colors on a light theme, the rail
   and both halves of the night are blank, apart from the words "delays" and "advances". The dial's
   hand and the gauge of the lamps' hours can't be seen either.
4. **May names be lost in a crash, or if the site goes back a version?** README.md allows both, but
   the ticket says that a name stays. A name given three seconds before the browser crashed was
   gone. With the site put back to 6cb29a1, one skip dropped the keeper's name from the save and
   from a newer tab, with no notice. An older tab that was merely left open did no harm: it said
   that it couldn't save.

### Tried, with nothing wrong

- Double taps and clicks on Set free, Pair and Gather, placed so that the second lands on the
  question's "Set free". Nobody went free.
- Dragging the lamp off the rail and over midnight, K in the middle of a drag, and turning a lamp up
  past the hours that are left.
- Shortcuts with Ctrl, Alt or capitals, behind a question, and after a button has lost the focus.
- Names typed through an input method, or with half of a surrogate pair, a NUL, Hebrew or
  `__proto__`, and selecting a name by dragging out of the dialog.
- Blocked storage, and full storage followed by renaming and moves. A save that was cut short, then
  a second unreadable one, then the whole game put back. Both unreadable texts were kept.
- Ninety days at 30 days a minute, with the page's nodes steady and its heap at about 5 MB. It kept
  pace with a menu open on a processor six times slower. A menu on a phone held sideways.

What README.md calls proved wasn't checked again, as this review's issue asked.
