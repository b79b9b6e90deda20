# The Cricket Night Watch

Six cages of invented cicadas and katydids, each with an inner day a little longer or shorter than
ours. Breed them, and nudge their clocks with shades and lamps, until their shifts cover a whole day
with song. The page synthesizes every sound that it makes.

It's written in Stet, whose pages are experimental. It has been tried only in Chromium.

    stet run --watch       # serves it at http://127.0.0.1:8080
    stet test              # runs the tests, some of them in Chromium
    stet test --scripts    # also checks the built page's sound and pace in Chromium
    stet prove             # proves the claims
    stet release           # writes the site to site/dist

## How to play

- Press **Listen**. A day takes a minute, or you can hurry it, or skip to midnight.
- The chart has a row for each day. A song that slants is drifting, and one that runs straight down
  has settled.
- Choose a cage, and drag its lamp along the rail under the chart, or use the sliders. The forecast
  shows at once what the next nine days would bring.
- Wild songs are too short to fill a day. Pair two singers of a kind in the nursery, and move the
  best of their young into a cage. Each cage says how much of tomorrow would then be sung.
- Keep breeders and understudies on the shelf, and swap them with caged singers when you need them.
- Give an insect a name of your own with the pencil in its panel, at its jar or in its tray.
- Seven aims lead from settling the drifters to a week of unbroken song with no light at all.

## Touch

- A cage's light changes only when you set it, and never because you scrolled or pinched.
- The mouse and the keyboard set a light at once. A finger or a pen sets it on lifting, after a tap
  or a sideways drag. During the drag the controls and the forecast show what it would set, and the
  cage keeps the light that it had.
- A touch sets nothing if it becomes a scroll, is joined by a second finger, is interrupted, or only
  stops the page from coasting, or if another cage is chosen before it lifts.

## Two tabs

- The last tab to listen, pause or make a move takes over, and any other pauses. A tab that's left
  listening or asleep never undoes what you do in another.
- Short of starting over, a tab takes over from where a listening one had got to. It loses a quarter
  of a second of listening at most. Until then it shows the other's time as that passes.
- A tab that has missed another's save reads it first, and acts on the latest game. In two cases it
  does nothing, and says why: it moves no insect, unless the move was a yes to a question that's
  still good, and it sets no light in a cage whose light has changed.
- If you act in two tabs within the same instant, one may lose without a word, since a browser has
  no lock on its storage.

## The shelf

- It has six jars, each for one insect of either kind. It's saved with the game, and is empty in a
  new game or an older save.
- Jars are dark, and clocks run on in them. A shelved insect adds nothing to the sound, the chart,
  the forecast or any aim. Its jar says when its song would next begin in a dark cage.
- Moves take no time and change no running clock. A cage is never empty, and keeps its shade and
  lamp. A hatched nymph can go to the first empty jar, and so does a singer that a nymph replaces.
  A shelved insect can swap with any caged singer, and swapping back leaves the game as it was.
- Every insect is in exactly one place. Short of starting over, one goes free only after a yes to a
  question that names it. The page asks before it empties a jar, and before a nymph replaces a
  singer while the shelf is full. If another tab has since moved an insect concerned, renamed
  the one that would go, or changed who is on the shelf, a yes does nothing and a notice says so.
- "Heard today" follows the insect, through any cages and jars. The chart stays by cage.

## Names

- A caged singer, a shelved insect or a hatched nymph can be renamed, and an egg can't. Enter or
  Rename accepts what's typed. Escape, Cancel or a reload leaves the name as it was. Time goes on
  meanwhile, and no key is a shortcut.
- Spaces at either end are dropped. What's left has to be 1 to 16 characters, and is shown just as
  it was typed. If it can't be taken, the page says why. Accepting the present name is no error.
- Invisible characters alone never make a name, or tell two apart. A name is judged without them
  (Unicode's default-ignorable characters), then without any spaces at its ends, and with an
  accented letter the same however it was typed. It's refused if nothing is left.
- No two insects share a name, since a menu or a question has to say which one it means. So a name
  is refused while another insect's or an egg's comes to the same, and new eggs pass over any that
  comes to the same as one that you've given.
- "Pip" and "pip" still differ, and so do look-alikes from different alphabets.
- A name is refused if it has a character that overrides, embeds or isolates a direction of writing
  (U+202A to U+202E, and U+2066 to U+2069). Names in Hebrew or Arabic need none of those.
- A name shows at once wherever the page names that insect, and stays with it through any moves and
  reloads. Renaming changes nothing else, and a ticked mate stays ticked.
- Names are saved with the game. An older save opens with the names that it had, even those that
  would now be refused. So one that turns the writing goes on doing that until it's renamed.
  Starting over brings back the usual six.

## The rules that it keeps

These are proved for a game in one tab, with any insects and any settings. Saving it is only
tested, and so is most of sharing it between tabs. The logbook is the record that the chart is drawn
from.

- **An inner day is never exactly ours,** and is within 90 minutes of it.
- **Light early in an insect's night delays its clock, and light late in its night advances it.**
  Light in its own daytime doesn't move it, and no light stops a clock or turns it back.
- **Each insect goes by its own clock and the light in its own cage.** A cage is lit just when its
  lamp burns or its shade is up. A cicada sings its inherited length of song around its own noon,
  and a katydid around its own midnight, except while it's lit. Setting a shade or a lamp touches
  no clock and no other cage. Only time and a move can change a cage's singer, and only time
  can change the logbook.
- **Time never resets a clock.** After any number of minutes, on any day, each cage is just as its
  own clock and light would leave it, each jar is as darkness would, and the nursery is untouched.
- **In constant darkness, an insect repeats its inherited period to the minute,** and no sooner.
  That holds through any moves between jars and dark cages. While a cage is left dark with the same
  singer, its song repeats in the logbook too, whatever is done to the other cages.
- **The logbook marks exactly the minutes that were sung,** and those that were lit, under the day
  that they happened. Nothing is marked ahead of time, and a past day never changes. A day's
  silences are just the minutes in which nobody sang.
- **"Heard today" has just the minutes that a singer has sung since midnight,** in whichever cages.
  A nymph starts with none, a jar adds none, and the logbook keeps what was sung in each cage.
- **No move loses an insect, doubles one or changes a running clock.** Each does just what "The
  shelf" says above, or nothing. Swapping two insects and swapping them back leaves the whole game
  as it was.
- **An insect goes free from a cage or a jar only after a yes to a question about that very insect.**
  Nobody else goes. A yes frees it unless the question is out of date, and then changes nothing.
  It's out of date if the insect is no longer there or has been renamed, the shelf holds different
  insects, the nymph that was to take the cage has gone, or the game has been started over.
- **A menu's figure for a move is the song that the forecast gives tomorrow after that move.**
- **A jar's next song** is the first that would begin in the dark, from this minute on.
- **An aim is awarded at the first midnight that earns it,** by the rules below, and is never taken
  back. A week is only awarded when the logbook's last seven days were all unbroken, and for the
  last aim, unlit too.
- **The forecast's nine days are what the logbook will hold** if nothing is changed. It counts a
  singer as settled only if its song moves by at most three minutes a day through all nine.
- **The rail's night is the one that the singer will have** in the next 24 hours, with all that its
  cage's light will do to its clock.
- **The voices chosen for each minute are those of just the cages that sing in it.** Playing them is
  only tested.
- **The lamps together are never set to more than six hours,** and each burns just as it's set.
- **A pair's young have inner days and songs within the range that's worked out for the pair.** That
  the range is near the parents' average, and that the parents are the two you ticked, is only
  tested.
- **A nymph can leave its tray once it has hatched,** if there's an empty jar or a singer is set free
  for it. It keeps its genes, and the cage's light and the other tray stay as they were.
- **A new clutch sets nymphs free only after a yes to a question about those very nymphs.** It's
  laid just when its tray still holds them, under those names, and no others, and any mates are in
  cages or jars. Its four eggs then hatch at the second midnight, and the rest of the game is
  untouched. Otherwise nothing changes.
- **Renaming changes that insect's name and nothing else in the game:** no clock, trait, light,
  logbook, aim or "Heard today", and so nothing that the forecast is made from. Time, moves and new
  clutches change no name.
- **A hatched insect can be given any name that "Names" allows,** and no other new name. A refusal
  changes nothing. No egg is born with a name that comes to the same as one that you've given. What
  a name comes to, and which characters turn the writing, are only tested.
- **A repeat of a held shortcut never skips time, starts or stops it, or switches the sound.**

Where the proofs stop:

- Between tabs, it's proved only that the page looks for a later game before each save, and that
  a step of listening never makes a save. What's found, where listening is stored, and the rest of
  "Two tabs" are only tested.
- Every control is proved to set a light only by way of finger.stet. How that tells a tap or a drag
  from a scroll or a pinch is only tested.
- The proofs are mostly about the game's rules, in rules/, and not about the page. It's only tested
  that each button acts on the insect or cage that it names, and that the page shows what the rules
  work out.
- Of the page itself, the questions, the held keys and the choice of voices are proved. So is that
  each step of time runs the game on once, for at most a day, and doesn't start over, move an insect
  or set a light. A step first looks for a later game from another tab, which that leaves out. It's
  only tested that the page goes back to a saved game only on loading or following another tab.
- The proofs about a dark cage and a dark insect go through a list of the keeper's moves, in
  dark_cage.stet. A new kind of move has to be added there by hand, though the prover refuses a new
  method of `Watch` that touches a singer or the logbook.
- The questions' proofs cover every call on the page that lays a clutch, or takes an insect out of
  a tray, a cage or a jar. They don't cover code that would write to a tray by itself, or replace
  the whole watch or shelf. It's only tested that the words name each insect, that a question notes
  the shelf as it was when it was asked, and that a cage's is asked only when the shelf is full.
- The game tells insects apart by their birth names, which the page hands out and which never
  change. It's only tested that each egg gets a new one. If two shared one, they'd share any name
  that you gave either, and a move could take the wrong nymph.
- The week's proof supposes that the counts of unbroken days were true to begin with, as a new
  game's are. A saved game that was edited by hand can say otherwise.

These are checked as the page runs. A saved game is left aside if it breaks a limit on a clock, a
song or the lamps, or if today's page or a singer's credit is marked ahead of time. Two mates have
to be of one kind.

These are only tested:

- **The chart draws the logbook.** Each bar of eight busy weeks is read back, and one is measured
  against the hours above it. The totals, "Heard today", the rail, the dial, the panels, the aims,
  a pair's range, the jars and the figures in the cages' menus are read back too.
- **What's heard is what's marked.** test/sound.mjs records the built page through Chromium's own
  audio nodes, on a simulated clock. Each cage has to be heard on its note and from its side for the
  whole of its song, and then fall silent, alone and in a chorus. It also tries Mute, Pause, Skip, a
  newcomer and a suspended speaker. No test uses a real loudspeaker, or can say that it sounds good.
- A day takes a minute, even when timers are late. Time goes on while muted or in a background tab,
  and a longer gap than two seconds counts as two.
- How far light moves a clock, each singer's drift, and when the forecast is worked out again.
- A singer that drifts three minutes a day has settled, and one that drifts four hasn't, even with
  its song at midnight. A simple keeper can reach all seven aims.
- The first press of a key acts, and J, K and a slider's arrows repeat.
- An empty tray asks nothing, and time goes on behind a question.
- Random moves and renamings agree with a plain model that follows each insect and its name.
- Saves from before the shelf open as they were.
- Names show in every place, menu, question and piece of news, last through a reload, and keep a
  mate ticked. A refusal gives the right reason, the field takes no shortcuts, and the longest names
  fit a phone.
- The news fits in the top bar, and the shelf works by keyboard and fits a phone.
- A pair's young reach both ends of their range, and no two share a name.
- Scrolls, pinches and interrupted drags change nothing, from the rail or any slider, and taps and
  drags set the light. That's in Chromium's touch emulation, and not on a real phone. No test has a
  pen or a page that's coasting.
- Every move is tried beside a tab that's listening, in one that has slept, and as a takeover, with
  word between the tabs held back. No test times the quarter of a second in a real browser.
- How long mates stay ticked, saving and narrow screens.

## What was decided where the brief is silent

- Oil is not used up. The six hours limit only how the lamps are set at one moment, so a keeper is
  free to try a lamp anywhere, and one that's rehung burns again on the same day.
- Daylight, from 06:00 to 18:00, moves a clock just as a lamp does, and doesn't count toward the six
  hours. An hour of either moves it by up to half an hour.
- Any two of one kind can be mates, whether caged or shelved. Four eggs hatch at the second
  midnight. A mate that moves between a cage and a jar stays ticked, and a question about its pair
  stays good.
- If nymphs are waiting in a tray, its Pair and Gather ask first, and name them. Declining, Escape
  or a reload changes nothing. Time goes on behind the question, and the two midnights count from
  the answer. If that tray or the pair's mates have changed by then, as they can from another tab,
  a notice says that nothing was laid. Wild eggs have no mates, so ticks don't matter to Gather.
- Mates are ticked in each tab separately. Once a game has been saved, its ticks last through a
  reload. A new game has none, whichever tab began it.
- A nymph's clock starts when it gets a cage or a jar, with its dusk at 18:00. Nothing ages or dies.
- A question about a cage or a jar goes by how things stand at the yes. So it stays good if another
  tab has moved its insect and moved it back, or has only changed which jars the others are in.
- While time passes, an open menu's figures follow it. One that beats staying put is gold. A swap
  chooses its cage, as moving in does.
- A jar whose insect would be in the middle of a song gives the start of the next one.
- News of hatching and of moves shows for ten seconds in the top bar, in place of the title, where
  it hides no insect or button. Later news takes the place of earlier. The bar grows if long names
  need another line. Renaming makes no news, and ends any in that tab that has the old name.
- A name is typed in a dialog, and a click outside it cancels. A letter with its accents counts as
  one character, and so does an emoji. An invisible character that stands by itself counts toward
  the 16. A name can be given again once its insect is renamed or goes free, though a parent that
  has gone keeps its last name in its clutch's line.
- A name goes to the insect whose pencil was pressed, wherever another tab has since moved it. If
  that tab has set it free or started over, the dialog says so. Renaming counts as a move between
  tabs, so it reads the latest save first, and pauses any other tab.
- Each midnight judges the day that has ended, from the second day on. The drifters are settled when
  every cage has sung, and none differs from the day before for more than three minutes running.
  Eighteen and twenty-two hours count the minutes in which anyone sang. A singer of your own is a
  pair's young that's in a cage at midnight. A week is seven unbroken days in a row.
- The chart opens with the last keeper's twelve days, which are really run. It keeps eight weeks.
- Skipped and muted time is still sung and charted. The sound follows the cages 25 times a second,
  so a gap or a scrap of song can pass unheard if it's under 6 minutes long at six days a minute, or
  under half an hour at thirty.
- S, L and M act once for a press, however long it's held. J, K and a slider's arrows repeat.
- Time passes only while you listen, which goes on in a background tab. The game is saved in the
  browser at each change, and how far you've listened since is stored beside it as time passes. A
  browser that's killed may lose its last minute of saves. If a change can't be saved, the page says
  so, and neither it nor later listening is kept until the next change or pause that can be.
- A save that was edited by hand is trusted, so long as it passes the checks above. One that claims
  six unbroken days wins the week after one more.
- If a saved game can't be read, the page says so and opens a new one. The old text stays in the
  browser's storage, under "night-watch.unread".
- A page from before the shelf can't read a game that has been saved since. One from before
  renaming can, but shows birth names, and drops yours when it saves. One that doesn't know the keys
  under "night-watch-listening/" loses any listening since the last change or pause.
- If a saved game doesn't say when a singer moved in, as one from an earlier version doesn't, that
  singer is taken to have been there since midnight. So for the rest of that day, its "Heard today"
  may include the song of the one that it replaced.

## Known limits

- A hidden tab can nearly stop while it's muted, and in a long silence even when it isn't. Chromium
  comes to wake a silent, hidden tab only once a minute, and a gap of over two seconds counts as
  two, since days shouldn't pass unheard after the computer has slept.
- In a light high-contrast theme, the rail's night, the dial's hand and the lamps' gauge can't be
  seen.
- With two tabs on a game that has never been saved, a move in one unticks the other's mates, and
  has its open renaming refused.
- A blank-looking character that Unicode doesn't call ignorable, such as U+2800, can make a name.

## The code

| In site/src | |
|-|-|
| rules/ | The rules and their claims, with no vars or views. Start at clock.stet and watch.stet. |
| rules/shelf.stet, game.stet | The jars, the moves between trays, cages and jars, and renaming. |
| rules/names.stet | The birth names, and the keeper's names, which are what the page shows. |
| rules/passing.stet, darkness.stet, dark_cage.stet, dark_insect.stet, keeping.stet, naming.stet, judging.stet | What's proved of time, darkness, the moves, names and the aims. The page runs none of it. |
| sound/ | song.stet works out the samples, and speaker.stet plays them. |
| views/ | What's drawn, with a style sheet beside each view. |
| keeper.stet, playback.stet, keys.stet | The state, the passing of time and the shortcuts. |
| listening.stet | Stores how far listening has got, apart from the saved game. |
| finger.stet | Tells a tap or a drag from a scroll or a pinch. Every light is set through it. |

It uses Stet's look, icons, range slider, menus, dialog, toasts and shortcuts. It leaves out
extra/data_table, since the chart's rows are drawings with nothing to sort or filter, and
extra/zoomable, since the chart has to stay lined up with the lamp's rail. The top
bar's news isn't a toast, since toasts float over the page and covered the nursery. Moves use menus
and not extra/sortable, since a move is an exchange, and all six figures have to be seen first.
