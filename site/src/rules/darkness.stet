// The proof that in constant darkness, an insect repeats its inherited period to the minute.
import ./insect { Singer }

pub spec fn in_the_dark(singer: Singer, minutes: Int) -> Singer {
  claim result.insect == singer.insect

  if minutes <= 0 { singer } else { in_the_dark(singer, minutes - 1).ticked(false) }
}

// One period later the insect is just as it was, and so it goes on to sing the same minutes. It
// doesn't get back there any sooner.
pub proof fn repeats_its_period(singer: Singer, sooner: Int) {
  require 0 < sooner < singer.insect.genes.period
  claim in_the_dark(singer, singer.insect.genes.period) == singer
  claim in_the_dark(singer, sooner) != singer

  // Both follow from knowing where the clock stands after any number of minutes.
  keeps_time(singer, singer.insect.genes.period)
  keeps_time(singer, sooner)
}

// That goes on for as long as the darkness does.
pub proof fn repeats_forever(singer: Singer, minutes: Int) {
  require minutes >= 0
  claim in_the_dark(singer, minutes + singer.insect.genes.period) == in_the_dark(singer, minutes)

  if minutes > 0 { repeats_forever(singer, minutes - 1) } else { repeats_its_period(singer, 1) }
}

proof fn keeps_time(singer: Singer, minutes: Int) {
  require 0 <= minutes <= singer.insect.genes.period

  spec phase = singer.clock.phase + minutes * 60
  spec cycle = singer.clock.cycle()
  claim in_the_dark(singer, minutes).clock.phase
    == (if phase < cycle { phase } else { phase - cycle })

  if minutes > 0 { keeps_time(singer, minutes - 1) }
}
