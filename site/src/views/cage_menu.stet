// The six cages, as they're offered to a nymph or a shelved insect.
import widgets/menus { MenuItem }
import ../keeper
import ../preview
import ../rules/forecast { song_tomorrow_with }
import ../rules/hours { length_text }
import ../rules/watch { Adult, Place }
import ./insects { Traits }

// This is drawn only while its menu is open, and its figures follow the time. `verb` says what
// would become of a cage's singer, as in "Replace".
pub view CageChoices(adult: Adult, verb: Str, on.choose: Place) {
  live unmoved = preview.forecast.days[0].chorus().total()

  <p id="unmoved">
    "Without a move, tomorrow has " <span>{length_text(@unmoved)}</span> " of song."
  </p>
  for place, insect in keeper.insects key place {
    name = keeper.names.of(insect)
    song = song_tomorrow_with(keeper.watch, place, adult)
    <MenuItem
      aria-label="{verb} {name}"
      aria-describedby="tomorrow-{place} unmoved"
      on.click={on.choose(place)}
    >
      <span class="choice cage-{place}">
        <span>
          <span>"{verb} " <b>{name}</b> " the {insect.kind.name}"</span>
          <Traits genes={insect.genes}/>
        </span>
        <span id="tomorrow-{place}" class="tomorrow" class.better={song > @unmoved}>
          <strong>{length_text(song)}</strong>
          <small>" tomorrow"</small>
        </span>
      </span>
    </MenuItem>
  }
}
