// The six cages, hanging in front of the garden. Pressing one chooses it.
import ../keeper
import ../playback
import ../rules/hours { Minute }
import ../rules/watch { Cage, Place }
import ./insects { InsectFigure }
import ./sky { Sky }

const outline = "M 18 152 V 78 C 18 42 50 26 80 26 C 110 26 142 42 142 78 V 152 Z"

pub view Cages() {
  <section class="veranda" aria-label="Cages">
    <Sky minute={keeper.watch.minute} unbroken_days={keeper.notebook.run}/>
    for place, cage in keeper.watch.cages key place {
      <CageButton place={place} cage={cage} minute={keeper.watch.minute}/>
    }
  </section>
}

view CageButton(place: Place, cage: Cage, minute: Minute) {
  live name = keeper.names.of(cage.singer.insect)

  <button
    class="plain cage cage-{place}"
    aria-label="Cage {place + 1}, {@name}"
    aria-pressed={place == keeper.chosen}
    on.click={keeper.choose(place)}
  >
    <CageDrawing place={place} cage={cage} minute={minute}/>
    <span class="name">{@name}</span>
    <span class="doing" class.singing={cage.sings(minute)}>{activity(cage, minute)}</span>
  </button>
}

fn activity(cage: Cage, minute: Minute) -> Str {
  if cage.sings(minute) { return "singing" }
  if cage.singer.sings(false) { "hushed by the light" } else { "resting" }
}

view CageDrawing(place: Place, cage: Cage, minute: Minute) {
  live is_heard = cage.sings(minute) and playback.is_playing

  <svg
    viewBox="0 0 160 168"
    aria-hidden="true"
    class.shaded={not cage.lighting.shade.is_up(minute) and not cage.lighting.shade.is_open()}
    class.lamplit={cage.lighting.lamp.is_burning(minute)}
  >
    <clipPath id="inside-{place}"><path d={outline}/></clipPath>
    <path class="cord" d="M 80 0 V 16"/>
    <g clip-path="url(#inside-{place})">
      <path class="air" d={outline}/>
      <Blind/>
      <circle class="lamplight" cx="80" cy="62" r="110"/>
    </g>
    <Bamboo/>
    if cage.lighting.lamp.burns_for > 0 { <Lantern/> }
    <path class="twig" d="M 20 143 Q 70 134 140 112 M 108 122 q 10 8 22 8"/>
    <g transform="translate(78 110)">
      if cage.sings(minute) { <Ripples is_moving={@is_heard}/> }
      <InsectFigure kind={cage.singer.insect.kind} is_singing={@is_heard}/>
    </g>
  </svg>
}

view Blind() {
  <g class="blind">
    <rect width="160" height="154"/>
    for y in 10..154 by 9 { <path d="M 0 {y} H 160"/> }
  </g>
}

view Bamboo() {
  <g class="bamboo">
    for x in 33..140 by 19 {
      <path class="bar" d="M {x} 152 V 78 C {x} 48 {(x + 80) / 2} 30 80 26"/>
    }
    <path class="bar" d="M 18 78 H 142"/>
    <path d={outline}/>
    <circle cx="80" cy="20" r="5"/>
    <path
      class="tray"
      d="M 12 151 H 148 V 159 H 134 V 165 H 124 V 159 H 36 V 165 H 26 V 159 H 12 Z"
    />
    <path class="ribbon" d="M 14 155 H 146"/>
  </g>
}

view Lantern() {
  <g class="lantern">
    <path d="M 80 26 V 42 M 75 43 H 85 M 75 65 H 85"/>
    <ellipse cx="80" cy="54" rx="10" ry="10.5"/>
    <path class="ribs" d="M 71 50 H 89 M 70 54 H 90 M 71 58 H 89"/>
  </g>
}

view Ripples(is_moving: Bool) {
  <g class="ripples" class.moving={is_moving}>
    for radius in [44, 58, 72] { <circle r={radius}/> }
  </g>
}
