# The Cricket Night Watch

This is a web page for someone who enjoys insect song. You keep six cages of invented cicadas and
katydids, each with an inner day a little longer or shorter than ours. You breed them, and nudge
their clocks with shades and lamps, until their shifts cover a whole day with song. The page
synthesizes every sound that it makes.

## Run it

The page is written in Stet, whose pages are experimental, and it has been tried only in Chromium.
Run this in the project's folder, and then open http://127.0.0.1:8080.

    stet run --watch

## Settle your first singer

The chart has a row for each day. A song that slants across it is drifting, and one that runs
straight down has settled. Begin with a new game, which "Start over…" under the aims will give you.

1. Look at the panel for Ember, whose cage is already chosen. Its drift is "35 min later a day",
   because its inner day is 24 h 35 and its cage is dark.
2. Slide **Burns for** until the lamp reads "21:00–23:00, 2 h".
3. Slide **Lit at** until the lamp reads "08:00–10:00, 2 h". That is late in Ember's night, when
   light advances its clock. The drift falls to "1 min later a day", and the forecast straightens.
4. Press **Skip to midnight** three times. It is now day 15, and Ember's drift reads "Settled into
   its shift".

Now press **Listen** to hear a day go by in a minute. Pip, in cage 4, is the other drifter. Wild
songs are too short to fill a day, so you will also need to pair two singers in the nursery, and
move the best of their young into a cage. Seven aims lead from there to a week of unbroken song with
no light at all.

## What is proved, and what is only tested

A proof covers any insects and any settings, while a test covers only the cases that it tries. These
things are proved of a game in one tab. The logbook is the record that the chart is drawn from.

- **Each insect goes by its own clock and the light in its own cage,** as
  [Clocks and light](#clocks-and-light) says. Light early in its night delays its clock, and light
  late in its night advances it. How far light moves a clock is only tested.
- **In constant darkness, an insect repeats its inherited period to the minute,** and no sooner,
  through any moves between jars and dark cages. While a cage is left dark with the same singer, its
  song repeats in the logbook too, whatever is done to the other cages.
- **Time never resets a clock.** However much passes, each cage is just as its own clock and light
  would leave it, each jar is as darkness would, and the nursery and the names are untouched.
- **The logbook marks exactly the minutes that were sung,** and those that were lit, under the day
  that they happened. Only time writes in it, nothing is marked early, and a past day never changes.
  A day's silences are just the minutes in which nobody sang. "Heard today" has just the minutes
  that a singer has sung since midnight, in whichever cages. Drawing the chart is only tested.
- **The voices chosen for each minute are those of just the cages that sing in it.** Playing them is
  only tested.
- **The predictions come true if nothing is changed.** That covers the forecast's nine days, the
  rail's night, a jar's next song, and a menu's figure for tomorrow after a move. A singer is called
  settled only if its song moves by at most three minutes a day through all nine days. When the
  forecast is worked out again is only tested.
- **The lamps together are never set to more than six hours,** and each burns just as it's set.
  Setting a shade or a lamp touches no clock and no other cage.
- **A pair's young fall within the range that's worked out for the pair.** A clutch has four eggs,
  which hatch at the second midnight, and laying it changes nothing outside the nursery or in the
  other tray. It's only tested that the range is near the parents' average, and that the parents are
  the two you ticked.
- **No move loses an insect, doubles one or changes a running clock.** Each does just what
  [The shelf](#the-shelf) says, or nothing, and a nymph keeps its genes.
- **An insect goes free only after a yes to a question about that very insect,** and a yes counts
  just when [Going free](#going-free) says. It's only tested that the words name each insect, that a
  question notes the shelf as it was, and that a cage's is asked only when the shelf is full.
- **A name is taken just when [Names](#names) allows it, and changes nothing else.** No move or
  clutch changes a name, and no egg is born with one that you've given. Which names look alike, and
  which characters turn the writing, are only tested.
- **An aim is awarded at the first midnight that earns it,** and is never taken back.
- **Holding a key never skips time again, starts or stops it, or switches the sound.**

The rest is only tested.

- **The page shows what the rules work out, and each button acts on what it names.** Tests read back
  every bar of eight busy weeks, and the totals, panels, rail, dial, jars, menus, names and news.
  They also try the keyboard, and narrow screens with the longest names.
- **What's heard is what's marked.** A script records the built page through Chromium's own audio
  nodes. Each cage has to be heard on its note and from its side for just the length of its song,
  alone and in a chorus, and through Mute, Pause and Skip. No test uses a real loudspeaker.
- **A day takes a minute,** even when timers are late or the tab is in the background.
- **The game can be won.** A simple-minded keeper reaches all seven aims. Random moves and renamings
  also agree with a plain model that follows each insect.
- **Saved games open as they were,** including those from earlier versions of the page.
- **One tab doesn't undo another's work.** Every move is tried beside a listening tab, in one that
  has slept, and as a takeover. It's proved only that the page looks for a later game before each
  save, and that listening never makes a save. No test times a takeover in a real browser.
- **A scroll or a pinch sets no light.** It's proved only that every control sets its light by way
  of the code that tells those from a tap. The tests use Chromium's touch emulation, and none has a
  real phone, a pen or a page that's coasting.

[What the proofs leave out](#what-the-proofs-leave-out) has the finer points.

## The rules in detail

SPEC.md is the owner's brief. These rules include what was decided where it is silent.

### Clocks and light

- An inner day is never exactly ours, and is within 90 minutes of it. Nothing ages or dies.
- A cicada sings its inherited length of song around its own noon. A katydid sings around its own
  midnight, except while it's lit.
- A cage is lit just when its lamp burns or its shade is up. Daylight lasts from 06:00 to 18:00, and
  moves a clock just as a lamp does.
- An hour of light in an insect's night moves its clock by up to half an hour. Light in its own
  daytime doesn't move it, and no light stops a clock or turns it back.
- The lamps can be set to burn for six hours between them, and daylight doesn't count. Nothing is
  used up, so you can try a lamp anywhere, and one that's rehung burns again on the same day.
- The rail shows the night that the chosen singer will have in the next 24 hours, with all that its
  cage's light will do to its clock.

### Time, the chart and the aims

- Time passes only while you listen or skip. Listening goes on in a background tab, and behind a
  menu or a dialog. A gap of over two seconds counts as two, so that days don't pass unheard after
  the computer has slept.
- Skipped and muted time is still sung and charted. The sound follows the cages 25 times a second,
  so a gap or a scrap of song can pass unheard if it's under 6 minutes long at six days a minute, or
  under half an hour at thirty.
- The chart opens with the last keeper's twelve days, which are really run, and keeps eight weeks.
  It stays by cage, while "Heard today" follows the insect through any cages and jars.
- Each midnight judges the day that has ended, from the second day on. The drifters are settled when
  every cage has sung, and none differs from the day before for more than three minutes running.
  Eighteen and twenty-two hours count the minutes in which anyone sang. A singer of your own is a
  pair's young that's in a cage at midnight. A week is seven unbroken days in a row, and for the
  last aim they have to be unlit too.

### Breeding

- Any two of one kind can be mates, whether caged or shelved. Wild eggs need no mates. Either way,
  four eggs hatch at the second midnight after they're laid.
- A mate stays ticked when it's renamed, or moves between a cage and a jar. Mates are ticked in each
  tab separately. Once a game has been saved, its ticks last through a reload. A new game has none,
  whichever tab began it.
- A nymph's clock starts when it gets a cage or a jar, with its dusk at 18:00 and nothing heard yet.

### The shelf

- The shelf has six jars, each for one insect of either kind, and is empty in a new game.
- Jars are dark, and clocks run on in them. A shelved insect adds nothing to the sound, the chart,
  the forecast or any aim. Its jar says when its song would next begin in a dark cage, so in the
  middle of a song it gives the start of the next.
- Every insect is in exactly one place, and moves take no time. A cage is never empty, and keeps its
  shade and lamp.
- A hatched nymph can go to the first empty jar, or take a cage, whose singer then goes to the first
  empty jar. A shelved insect can swap with any caged singer, and swapping back leaves the game as
  it was.

### Going free

Short of starting over, an insect goes free only after a yes to a question that names it. Declining,
Escape or a reload changes nothing. The page asks in three cases.

| It asks before | A yes does nothing if |
|-|-|
| a new clutch replaces the nymphs in a tray | the tray no longer holds just those nymphs, or a mate of the pair is in no cage or jar |
| a nymph replaces a singer while the shelf is full | the singer isn't in that cage, the nymph has left its tray, the shelf holds different insects, or the game has been started over |
| a jar is emptied | the insect isn't in that jar, the shelf holds different insects, or the game has been started over |

A yes also does nothing if anyone who would go has been renamed. Such changes come from another tab,
and a notice then says that nobody went free. Only how things stand at the yes matters. So a
question stays good if its insect has been moved and moved back, if the others have only changed
jars, or if a mate has moved between a cage and a jar. A clutch's two midnights count from the yes.

### Names

- The pencil in a singer's panel, at a jar or under a nymph opens a dialog for its name. An egg
  can't be renamed. Enter or Rename accepts what's typed. Escape, Cancel, a click outside or a
  reload leaves the name as it was. No key is a shortcut meanwhile.
- Spaces at either end are dropped. What's left has to be 1 to 16 characters, and is shown just as
  it was typed. A letter with its accents counts as one, and so does an emoji, or an invisible
  character that stands by itself. If a name can't be taken, the page says why. Accepting the
  present name is no error.
- A name is judged without its invisible characters (those that Unicode calls default-ignorable),
  then without any spaces at its ends, and with an accented letter the same however it was typed.
  It's refused if nothing is left. "Pip" and "pip" still differ, and so do look-alikes from
  different alphabets.
- No two insects share a name, since a menu or a question has to say which one it means. So a name
  is refused while another insect's or an egg's comes to the same, and new eggs pass over any that
  comes to the same as one that you've given. A name can be given again once its insect is renamed
  or goes free, though a parent that has gone keeps its last name in its clutch's line.
- A name is refused if it has a character that overrides, embeds or isolates a direction of writing
  (U+202A to U+202E, and U+2066 to U+2069). Names in Hebrew or Arabic need none of those.
- A name shows at once wherever the page names that insect, and stays with it through any moves and
  reloads. Starting over brings back the usual six.
- A name goes to the insect whose pencil was pressed, wherever another tab has since moved it. If
  that tab has set it free or started over, the dialog says so.

### Controls and news

- The mouse and the keyboard set a light at once. A finger or a pen sets it on lifting, after a tap
  or a sideways drag. During the drag the controls and the forecast show what it would set, and the
  cage keeps the light that it had.
- A touch sets nothing if it becomes a scroll, is joined by a second finger, is interrupted, or only
  stops the page from coasting, or if another cage is chosen before it lifts.
- A move's menu says how much of tomorrow would be sung for each cage, and follows the time while
  it's open. A figure that beats staying put is gold. A move into a cage also chooses that cage.
- S, L and M act once for a press, however long it's held. J, K and a slider's arrows repeat.
- News of hatching and of moves shows for ten seconds in the top bar, in place of the title, where
  it hides no insect or button. Later news takes the place of earlier. The bar grows if long names
  need another line. Renaming makes no news, and ends any in that tab that has the old name.

### Saving

- The game, with its shelf and names, is saved in the browser at each change. How far you've
  listened since is stored beside it as time passes. A browser that's killed may lose its last
  minute of saves.
- If a change can't be saved, the page says so, and neither it nor later listening is kept until the
  next change or pause that can be.
- A save is checked as it's read. It's left aside if it breaks a limit on a clock, a song or the
  lamps, or if today's chart or a singer's "Heard today" is marked ahead of time. The page then says
  so and opens a new game, and the old text stays in the storage under "night-watch.unread". Any
  other save is trusted, so one that's edited to claim six unbroken days wins the week after one
  more.
- An older save opens with an empty shelf if it had none, and with the names that it had, even those
  that would now be refused. So a name that turns the writing goes on doing that until it's changed.
  If a save doesn't say when a singer moved in, that's taken to be midnight, so for the rest of that
  day its "Heard today" may include the song of the one that it replaced.
- A page from before the shelf can't read a game that has been saved since. One from before renaming
  can, but shows birth names, and drops yours when it saves. One that doesn't know the keys under
  "night-watch-listening/" loses any listening since the last change or pause.

### Two tabs

- The last tab to listen, pause, rename or make a move takes over, and any other pauses. A tab
  that's left listening or asleep never undoes what you do in another.
- Short of starting over, a tab takes over from where a listening one had got to. It loses a quarter
  of a second of listening at most. Until then it shows the other's time as that passes.
- A tab that has missed another's save reads it first, and acts on the latest game. In two cases it
  does nothing, and says why: it moves no insect, unless the move was a yes to a question that's
  still good, and it sets no light in a cage whose light has changed.

## Known limits

- A hidden tab can nearly stop while it's muted, and in a long silence even when it isn't. Chromium
  comes to wake a silent, hidden tab only once a minute, which then counts as two seconds.
- In a light high-contrast theme, the rail's night, the dial's hand and the lamps' gauge can't be
  seen.
- With two tabs on a game that has never been saved, a move in one unticks the other's mates, and
  has its open renaming refused.
- If you act in two tabs within the same instant, one may lose without a word, since a browser has
  no lock on its storage.
- A blank-looking character that Unicode doesn't call ignorable, such as U+2800, can make a name.

## Working on the code

    stet test              # runs the tests, some of them in Chromium
    stet test --scripts    # also checks the built page's sound and pace in Chromium
    stet prove             # proves the claims
    stet release           # writes the site to site/dist

| In site/src | What it's for |
|-|-|
| rules/ | The rules and their claims, with no vars or views. Start at clock.stet, watch.stet and game.stet. |
| rules/passing, darkness, dark_cage, dark_insect, keeping, naming and judging | What's proved of time, darkness, moves, names and aims. The page runs none of it. |
| app.stet | The page, and the claims that cover all of it. |
| keeper.stet | The game as this tab has it, with its forecast. |
| moves.stet | Everything that the keeper can do. Its top says how to write a new move. |
| saving.stet, tabs.stet | The browser's storage, and following other tabs. |
| finger.stet, preview.stet | Telling a tap or a drag from a scroll, and showing a light while it's dragged. |
| playback.stet, keys.stet, news.stet | The passing of time, the shortcuts and the top bar's news. |
| sound/ | song.stet works out the samples, and speaker.stet plays them. |
| views/ | What's drawn, with a style sheet beside each view. questions.stet asks before anyone goes free. |
| testing/ | The page tests' helpers, for reading the page, playing it and holding back word between two tabs. |
| older_saves/ | What earlier versions stored, which older_saves.tests opens. |

The page uses Stet's look, icons, range slider, menus, dialog, toasts and shortcuts. It leaves out
extra/data_table, since the chart's rows are drawings with nothing to sort or filter, and
extra/zoomable, since the chart has to stay lined up with the lamp's rail. The top bar's news isn't
a toast, since toasts float over the page and covered the nursery. Moves use menus and not
extra/sortable, since a move is an exchange, and all six figures have to be seen first.

### What the proofs leave out

- Most of the proofs are about rules/, and not about the page. Of the page, it's proved that each
  step of time runs the game on once, for at most a day, and doesn't start over, move an insect or
  set a light. That leaves out the step's first look for a later game from another tab. It's only
  tested that the page goes back to a saved game only on loading or following another tab.
- The proofs about a dark cage and a dark insect go through a list of the keeper's moves, in
  dark_cage.stet. A new kind of move has to be added there by hand, though the prover refuses a new
  method of `Watch` that edits a singer or the logbook.
- The questions' proofs cover every call on the page that lays a clutch, or takes an insect out of a
  tray, a cage or a jar. They don't cover code that would write to a tray by itself, or replace the
  whole watch or shelf.
- The game tells insects apart by their birth names, which the page hands out and which never
  change. It's only tested that each egg gets a new one. If two shared one, they'd share any name
  that you gave either, and a move could take the wrong nymph.
- That two mates are of one kind is checked as the page runs.
- The week's proof supposes that the counts of unbroken days were true to begin with, as a new
  game's are.
