# The Cricket Night Watch

Six cages of invented cicadas and katydids, each with an inner day a little longer or shorter than
ours. Breed them, and nudge their clocks with shades and lamps, until their shifts cover a whole day
with song. The page synthesizes every sound that it makes.

It's written in Stet, whose pages are experimental. It has been tried only in Chromium.

    stet run --watch    # serves it at http://127.0.0.1:8080
    stet test           # runs the tests, some of them in Chromium
    stet prove          # proves the claims
    stet release        # writes the site to site/dist

## How to play

- Press **Listen**. A day takes a minute, or you can hurry it, or skip to midnight.
- The chart has a row for each day. A song that slants is drifting, and one that runs straight down
  has settled.
- Choose a cage, and drag its lamp along the rail under the chart, or use the sliders. The forecast
  shows at once what the next nine days would bring.
- Wild songs are too short to fill a day. Pair two singers of a kind in the nursery, and move the
  best of their young into a cage.
- Seven aims lead from settling the drifters to a week of unbroken song with no light at all.

## The rules that it keeps

These are proved, for every insect and every setting:

- **An inner day is never exactly ours,** and is within 90 minutes of it.
- **Light early in an insect's night delays its clock, and light late in its night advances it.**
  Light in its own daytime doesn't move it, and no light stops a clock or turns it back.
- **Each insect goes by its own clock and the light in its own cage.** A cage is lit just when its
  lamp burns or its shade is up. A cicada sings its inherited length of song around its own noon,
  and a katydid around its own midnight, except while it's lit. Setting a shade or a lamp touches
  no clock and no other cage.
- **In constant darkness, an insect repeats its inherited period to the minute,** and no sooner.
- **The logbook marks exactly the minutes that were sung,** and those that were lit. Nothing is
  marked ahead of time, and a past day never changes. A day's silences are just the minutes in which
  nobody sang. Drawing the chart from the logbook is only tested.
- **A singer is credited with just the minutes that it has sung since midnight,** however often its
  cage changes singers. A newcomer starts with none, and the logbook keeps what the last one sang.
  Showing them as "Heard today", and keeping them through a reload, are only tested.
- The lamps together are never set to burn more than six hours a day.
- A pair's young are within the range that's worked out for that pair, near their parents' average.
  Showing that range is only tested.

These are only tested:

- The chart, its totals, the rail, the dial and the panels show the right things. Page tests read
  them back.
- The cages that are played are the ones that the chart marks. Each phrase stays below clipping,
  and one of each kind is checked for its pitch. No test can say that it sounds good.
- The forecast comes true if nothing is changed.
- Eggs hatch on time, aims are awarded when they should be, and a simple keeper can reach all seven.
- Saving, a second tab, interrupted gestures and narrow screens.

## What was decided where the brief is silent

- Daylight, from 06:00 to 18:00, moves a clock just as a lamp does, and uses no oil. An hour of
  either moves it by up to half an hour.
- Any two caged singers of one kind can be mates. Four eggs hatch at the second midnight.
- A nymph doesn't sing until it has a cage, where it starts with its dusk at 18:00. The singer that
  it replaces goes free for good. Nothing ages or dies.
- The chart opens with the last keeper's twelve days, which are really run. It keeps eight weeks.
- Skipped and muted time is still sung and charted. The sound follows the cages 25 times a second,
  so at the faster paces a gap of a few minutes can pass unheard.
- Time passes only while you listen, which goes on in a background tab. The game is saved in the
  browser. If two tabs are open, the one that was used last takes over, and the other pauses.
- If a saved game doesn't say when a singer moved in, as one from an earlier version doesn't, that
  singer is taken to have been there since midnight. So for the rest of that day, its "Heard today"
  may include the song of the one that it replaced.

## The code

| In site/src | |
|-|-|
| rules/ | The rules and their claims, with no vars or views. Start at clock.stet and watch.stet. |
| sound/ | song.stet works out the samples, and speaker.stet plays them. |
| views/ | What's drawn, with a style sheet beside each view. |
| keeper.stet, playback.stet, keys.stet | The state, the passing of time and the shortcuts. |

It uses Stet's look, icons, range slider, menus, dialog, toasts and shortcuts. It leaves out
extra/data_table, since the chart's rows are drawings with nothing to sort or filter, and
extra/zoomable, since the chart has to stay lined up with the lamp's rail.
