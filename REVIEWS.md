# Reviews

## 2027-01-09, at b9bdd6c (after renaming)

One bug was found. Everything below was seen on the built page, in Chromium.

### Bug: a tab that's listening can silently undo a name given in another tab

**Input.** Open a saved game in two tabs. In tab A, choose 30 days a minute and press Listen. In
tab B, press Ember's pencil, type "Old Copper", and press Enter just as A reaches midnight.

**The right answer.** Both tabs show Old Copper, and A pauses. The ticket says "A name that I give
stays with that insect, through any moves and reloads, until I rename it". README.md says that
renaming "pauses any other tab", and that the last tab to make a move takes over.

**What the page did.** B's dialog closed as if all were well, and at times the new name showed for a
moment. Then both tabs and the save had the old name, A went on listening, and there was no notice.

- With Enter pressed at random moments, 8 of 296 renamings were lost, whether A was hidden or in a
  window of its own. Each time, A had just passed midnight.
- It's rarer at one day a minute, but 2 of 12 tries that were aimed at midnight were lost.
- A yes to "Start over?" in B was undone in the same way, in 3 of 6 aimed tries at 30 days a minute.

### For the owner to decide

1. **Should taking over from a listening tab turn time back?** Listen in A at six days a minute from
   day 13, 00:00, and rename Ember in B at 11:00. Both tabs go back to 00:00, the chart loses 6 h 28
   of song, and Sorrel's "Heard today" goes from 08:17–11:00 to "Nothing yet". README.md has B take
   over "from the latest save", which can be five seconds old. But the ticket says that renaming
   changes no clock, chart or "Heard today".
2. **Should names that look blank, or look alike, be refused?** A pasted zero-width space (U+200B)
   is accepted as a whole name, and the page later asks "Set  free?". Two nymphs can both show as
   "Zoë", if one has U+00EB and the other an e with U+0308. README.md lets names differ "at all",
   but its reason for unique names is that a question has to say which insect it means.
3. **Should a parent's name be free for reuse while its clutch is in the tray?** Pair Ember and
   Sorrel, and let the eggs hatch. Rename Ember "Tom", set it free, and rename the nymph Bramble
   "Tom". Its own tray then says "Nymphs of Tom and Sorrel". README.md allows this.
4. **Should two tabs share a game that has never been saved?** On a first visit, tick Ember and open
   its pencil in A, and then press "Keep drawn" in B. A loses the tick, and refuses the name because
   "this insect is no longer in it", though cage 1 still shows Ember.

### Tried, with nothing wrong

- Seventy days of random lamps, shades, part days and swaps, against a model written apart from the
  page. The chart, all nine forecast days, the menus' figures and the jars' next songs agreed to the
  minute. Five cages under 18 hours of light were rightly called settled.
- Names with quotes, braces, tabs, wide spaces, joined emoji (16 and 17 of them), Devanagari and
  3,000 accents, each through a reload. Long names on a screen 340 pixels wide.
- Double clicks on Shelve, Swap and Rename, a held Enter, and shortcuts in a menu and in the dialog.
- Full storage, which gets a notice, and the fastest pace with eight weeks of chart and a menu open.
- A tab that was frozen, or left and regained by Back, while another renamed and skipped. Paused or
  listening, it caught up and saved over nothing.

### What's called proved

In a scratch copy, three slips together left all 172 claims proved: a clutch bred from one of its
mates alone, young whose inner day is up to 80 minutes from their parents' average (it should be 12),
and a dialog that always renames cage 1's singer. README.md called the second of these rules proved,
and didn't name the other two as gaps.
