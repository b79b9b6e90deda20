// The nursery, where the keeper chooses mates and gives their young a cage.
import json { Json }
import storage
import widgets/menus { Menu }
import ../keeper
import ../moves
import ../rules/heredity { prospects }
import ../rules/hours { length_text }
import ../rules/insect { Insect, Kind }
import ../rules/nursery { Clutch }
import ./cage_menu { CageChoices }
import ./insects { InsectFigure, Traits }
import ./questions
import ./renaming { RenameButton }
import ./words

pub view Trays() {
  <div class="trays">
    for kind in Kind.all { <Tray kind={kind} key={keeper.game_id}/> }
  </div>
}

// Mates are remembered by birth name, so a tick outlasts a renaming, and never passes to a
// newcomer.
data Ticks { birth_names: List<Text> = [] }
Ticks is Json { birth_names as "names" }

view Tray(kind: Kind) {
  // Ticks belong to one game in one tab, so making one isn't a move that would stop another tab.
  live ticks =
    storage.slot("night-watch-mates/{keeper.game_id}/{kind.name}", Ticks {}, area: :session)
  live adults = (keeper.insects + keeper.shelf.insects()).filter(insect => insect.kind == kind)
  live mates = @adults.filter(insect => @ticks.value.birth_names.has(insect.birth_name))
  live clutch = keeper.nursery.tray(kind)
  live has_eggs = not @clutch.has_hatched(keeper.today)

  fn toggle(birth_name: Str) {
    var ticked =
      @ticks.value.birth_names.filter(born => @mates.any(mate => mate.birth_name == born))
    if ticked.find(birth_name) is some(index) {
      _ = ticked.remove(index)
    } else {
      if ticked.size == 2 { _ = ticked.remove(0) }
      ticked.push(birth_name)
    }

    @ticks.set(Ticks { birth_names: ticked })
  }

  <section class="panel tray {kind.name}-tray" aria-label="{kind.title} nursery">
    <h2>"{kind.title} nursery"</h2>
    <div class="mates" role="group" aria-label="Mates">
      for place, insect in keeper.insects key place {
        if insect.kind != kind { continue }
        <Mate
          insect={insect}
          home="Cage {place + 1}"
          class="cage-{place}"
          ticks={@ticks.value}
          on.toggle={toggle(insect.birth_name)}
        />
      }
      for jar, adult in keeper.shelf.jars key jar {
        insect = adult?.singer.insect else continue
        if insect.kind != kind { continue }
        <Mate
          insect={insect}
          home="Jar {jar + 1}"
          class="shelved"
          ticks={@ticks.value}
          on.toggle={toggle(insect.birth_name)}
        />
      }
    </div>
    <p class="prospects" role="status">{prospects_text(@mates, @adults.size, kind)}</p>
    <div class="row">
      <button
        class="small"
        class.primary={@mates.size == 2}
        disabled={@has_eggs or @mates.size < 2}
        on.click={if @mates is [one, other] { questions.lay_clutch(:mates(one, other)) }}
      >
        "Pair the {kind.name}s"
      </button>
      <button
        class="small ghost"
        disabled={@has_eggs}
        on.click={questions.lay_clutch(:garden(kind))}
      >
        "Gather wild {kind.name} eggs"
      </button>
    </div>
    <div class="clutch" tabindex="-1">
      if @clutch.young.is_empty() {
        <p class="vacant">"The tray is empty."</p>
      } else if @has_eggs {
        <Eggs clutch={@clutch}/>
      } else {
        <Nymphs clutch={@clutch}/>
      }
    </div>
  </section>
}

view Mate(insect: Insect, home: Str, ticks: Ticks, on.toggle, ...label) {
  live name = keeper.names.of(insect)

  <label class="mate" ...>
    <input
      type="checkbox"
      aria-label="Mate {@name}"
      aria-description={home}
      checked={ticks.birth_names.has(insect.birth_name)}
      on.change={on.toggle()}
    />
    <span>
      <b>{@name}</b> " "
      <small class="home">{home}</small>
      <Traits genes={insect.genes}/>
    </span>
  </label>
}

fn prospects_text(mates: [Insect], adult_count: Int, kind: Kind) -> Text {
  if adult_count < 2 {
    return "A pair needs two {kind.name}s, caged or shelved. Gather wild eggs for more."
  }

  [one, other] = mates else return "Choose two mates. Their young take after both, give or take."
  range = prospects(one.genes, other.genes)
  "Their young will have inner days of {length_text(range.least.period)} to "
    + "{length_text(range.most.period)}, and songs of {length_text(range.least.song)} to "
    + "{length_text(range.most.song)}."
}

view Eggs(clutch: Clutch) {
  live when = if clutch.hatches_on == keeper.today + 1 { "tonight" } else { "tomorrow night" }

  <div class="eggs" aria-hidden="true">
    for egg in clutch.young key egg.birth_name { <span></span> }
  </div>
  <p class="caption">
    "Eggs {words.origin(clutch, keeper.names)}, which hatch at midnight {@when}."
  </p>
}

view Nymphs(clutch: Clutch) {
  <ul class="nymphs">
    for nymph in clutch.young key nymph.birth_name {
      name = keeper.names.of(nymph)
      <li>
        <svg viewBox="-48 -54 96 88" aria-hidden="true"><InsectFigure kind={nymph.kind}/></svg>
        <b>{name}</b>
        <Traits genes={nymph.genes}/>
        <Menu class="small" aria-label="Move {name} in">
          view label() { "Move in…" }
          <CageChoices
            adult={keeper.watch.grown(nymph)}
            verb="Replace"
            on.choose={questions.move_in(nymph, value)}
          />
        </Menu>
        <div class="chores">
          <button
            class="small ghost"
            aria-label="Shelve {name}"
            disabled={keeper.shelf.is_full()}
            on.click={moves.shelve(nymph)}
          >
            "Shelve"
          </button>
          <RenameButton insect={nymph}/>
        </div>
      </li>
    }
  </ul>
  <p class="caption">
    "Nymphs {words.origin(clutch, keeper.names)}. A new clutch sets any that are left free."
    if keeper.shelf.is_full() { " The shelf is full." }
  </p>
}
