// The six cages, as they're offered to a nymph or a shelved insect.
import widgets/menus { MenuItem }
import ../keeper
import ../rules/watch { Place }
import ./insects { Traits }

// `verb` says what would become of a cage's singer, as in "Replace".
pub view CageChoices(verb: Str, on.choose: Place) {
  for place, insect in keeper.insects key place {
    <MenuItem aria-label="{verb} {insect.name}" on.click={on.choose(place)}>
      <span class="choice cage-{place}">
        <span>"{verb} " <b>{insect.name}</b> " the {insect.kind.name}"</span>
        <Traits genes={insect.genes}/>
      </span>
    </MenuItem>
  }
}
