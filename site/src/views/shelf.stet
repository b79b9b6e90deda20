// The shelf below the cages, where spare singers wait in dark jars.
import widgets/menus { Menu }
import ../keeper
import ../moves
import ../rules/insect { Kind }
import ../rules/shelf { Jar }
import ../rules/watch { Adult }
import ./cage_menu { CageChoices }
import ./insects { InsectFigure, Traits }
import ./questions
import ./renaming { RenameButton }
import ./words

const outline = "M 22 20 V 26 C 22 33 6 32 6 46 V 102 Q 6 112 16 112 H 84 Q 94 112 94 102 V 46 C 94 32 78 33 78 26 V 20 Z"

pub view Jars() {
  <section class="shelf" aria-label="The shelf">
    <ul class.bare={keeper.shelf.insects().is_empty()}>
      for jar, adult in keeper.shelf.jars key jar {
        <li class="jar" aria-label="Jar {jar + 1}" tabindex="-1">
          if adult is some(shelved) {
            <Occupant jar={jar} adult={shelved}/>
          } else {
            <div class="plank unused"><JarDrawing jar={jar} kind={none}/><p>"Empty jar"</p></div>
          }
        </li>
      }
    </ul>
  </section>
}

view Occupant(jar: Jar, adult: Adult) {
  live insect = adult.singer.insect
  live name = keeper.names.of(@insect)

  <div class="plank {@insect.kind.name}-jar">
    <JarDrawing jar={jar} kind={@insect.kind}/>
    <div class="facts">
      <b>{@name}</b>
      <div class="naming">
        <p class="kind">{@insect.kind.title}</p><RenameButton insect={@insect}/>
      </div>
      <Traits genes={@insect.genes}/>
    </div>
  </div>
  <div class="below">
    <p class="next-song">"Next song " <span>{words.next_song(adult.singer, keeper.watch)}</span></p>
    <div class="moves">
      <Menu class="small" aria-label="Swap {@name}">
        view label() { "Swap…" }
        <CageChoices adult={adult} verb="Swap with" on.choose={moves.swap(jar, value)}/>
      </Menu>
      <button
        class="small ghost"
        aria-label="Set {@name} free"
        on.click={questions.free_from_jar(@insect, jar)}
      >
        "Set free…"
      </button>
    </div>
  </div>
}

view JarDrawing(jar: Jar, kind: Kind?) {
  <svg viewBox="0 0 100 114" aria-hidden="true">
    <path class="clay" d={outline}/>
    <path class="gleam" d="M 14 52 V 92"/>
    <rect class="lid" x="16" y="0" width="68" height="24" rx="5"/>
    <text x="50" y="19">"{jar + 1}"</text>
    if kind is some(shown) {
      <g transform="translate(51 78) scale(0.92)"><InsectFigure kind={shown}/></g>
    }
  </svg>
}
