// The proof that in constant darkness, an insect repeats its inherited period to the minute.
import ./insect { Singer }

pub spec fn in_the_dark(singer: Singer, minutes: Int) -> Singer {
  claim result.insect == singer.insect

  if minutes <= 0 { singer } else { in_the_dark(singer, minutes - 1).ticked(false) }
}

// One period later the insect is just as it was, and so it goes on to sing the same minutes. It
// doesn't get back there any sooner.
pub proof fn repeats_its_period(singer: Singer, sooner: Int) {
  require 0 < sooner < singer.insect.genes.period
  claim in_the_dark(singer, singer.insect.genes.period) == singer
  claim in_the_dark(singer, sooner) != singer

  // Both follow from knowing where the clock stands after any number of minutes.
  keeps_time(singer, singer.insect.genes.period)
  keeps_time(singer, sooner)
}

// That goes on for as long as the darkness does.
pub proof fn repeats_forever(singer: Singer, minutes: Int) {
  require minutes >= 0
  claim in_the_dark(singer, minutes + singer.insect.genes.period) == in_the_dark(singer, minutes)

  if minutes > 0 { repeats_forever(singer, minutes - 1) } else { repeats_its_period(singer, 1) }
}

pub proof fn darkness_adds_up(singer: Singer, first: Int, then: Int) {
  require first >= 0 and then >= 0
  claim in_the_dark(in_the_dark(singer, first), then) == in_the_dark(singer, first + then)

  if then > 0 { darkness_adds_up(singer, first, then - 1) }
}

// The time that a jar gives is the first, from this minute on, at which a song would begin.
pub proof fn next_song_is_the_first(singer: Singer, wait: Int) {
  require 0 <= wait <= singer.minutes_until_song()

  // In the dark, the minute before this one was the same as the last of the coming period.
  spec before = if wait == 0 { singer.insect.genes.period - 1 } else { wait - 1 }
  claim (in_the_dark(singer, wait).sings(false) and not in_the_dark(singer, before).sings(false))
    == (wait == singer.minutes_until_song())

  // That follows from where the clock stands in each of the two minutes.
  keeps_time(singer, wait)
  keeps_time(singer, before)
}

proof fn keeps_time(singer: Singer, minutes: Int) {
  require 0 <= minutes <= singer.insect.genes.period

  spec phase = singer.clock.phase + minutes * 60
  spec cycle = singer.clock.cycle()
  claim in_the_dark(singer, minutes).clock.phase
    == (if phase < cycle { phase } else { phase - cycle })

  if minutes > 0 { keeps_time(singer, minutes - 1) }
}
