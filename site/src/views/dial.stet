// A singer's inner day as a dial, with its own midnight at the top.
import math { tau }
import ../rules/insect { Singer }

pub view Dial(singer: Singer) {
  live cycle = F64(singer.clock.cycle())
  live song_from = F64(singer.insect.song_start()) / @cycle
  live song_to = @song_from + F64(singer.insect.genes.song * 60) / @cycle
  live hand = point(F64(singer.clock.phase) / @cycle, 39.0)

  <svg class="dial" viewBox="-50 -50 100 100" aria-hidden="true">
    <path class="ring early" d={arc(0.0, 0.25, 42.0)}/>
    <path class="ring late" d={arc(0.25, 0.5, 42.0)}/>
    <path class="ring daytime" d={arc(0.5, 1.0, 42.0)}/>
    <path class="song" d={arc(@song_from, @song_to, 29.0)}/>
    <path class="hand" d="M 0 0 L {@hand}"/>
    <circle r="3"/>
  </svg>
}

// A turn of 0 is dusk, on the left.
fn point(turn: F64, radius: F64) -> Text {
  "{(-radius * (turn * tau).cos()).to_fixed(1)} {(-radius * (turn * tau).sin()).to_fixed(1)}"
}

// It may be up to half a turn long.
fn arc(from: F64, to: F64, radius: F64) -> Text {
  "M {point(from, radius)} A {radius} {radius} 0 0 1 {point(to, radius)}"
}

expect point(0.125, 10.0) == "-7.1 -7.1" and point(0.625, 10.0) == "7.1 7.1"
