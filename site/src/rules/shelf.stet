// Six dark jars for spare singers. They're outside the Watch, which is all that the sound, the
// chart, the forecast and the aims are made from.
import json { Json }
import ./darkness { in_the_dark }
import ./insect { Insect }
import ./track { Track }
import ./watch { Adult }

pub const jar_count = 6

pub type Jar = Int where 0 <= it < jar_count

pub type Shelf { pub readonly jars: [Adult?; jar_count] = [none; jar_count] }

pub Shelf is Json

pub fn Shelf.new() -> Shelf { Shelf {} }

pub fn Shelf.first_empty(self) -> Jar? {
  claim (result is none) == every adult in @jars { adult is not none }
  claim if result is some(jar) {
    @jars[jar] is none and every earlier in 0..jar { @jars[earlier] is not none }
  }

  for jar in 0..jar_count {
    if @jars[jar] is none { return jar }
  }

  none
}

pub fn Shelf.is_full(self) -> Bool { @first_empty() is none }

pub fn Shelf.insects(self) -> List<Insect> { @jars.filter_map(adult => adult?.singer.insect) }

// Whether nobody is credited with this minute or a later one.
pub fn Shelf.is_unheard_from(self, minute: Int) -> Bool {
  @jars.all(adult => adult is none or adult is some(shelved) and shelved.heard.end() <= minute)
}

// Whoever was in the jar is gone, unless the caller has kept it.
pub fn Shelf.put(edit self, jar: Jar, adult: Adult?) { @jars[jar] = adult }

pub spec fn Shelf.has_put(self, before: Shelf, jar: Jar, adult: Adult?) -> Bool {
  every each_jar in 0..jar_count {
    @jars[each_jar] == (if each_jar == jar { adult } else { before.jars[each_jar] })
  }
}

pub fn Shelf.pass_minute(edit self, is_midnight: Bool) {
  for jar in 0..jar_count {
    if edit @jars[jar] is some(adult) {
      adult.singer = adult.singer.ticked(false)
      if is_midnight { adult.heard = Track() }
    }
  }
}

// Whether this is what `start` becomes in so many minutes. Each clock has run on in the dark, and
// nobody has sung, so what was heard today stays until midnight.
pub spec fn Shelf.is_later(self, start: Shelf, minutes: Int, midnights: Int) -> Bool {
  every jar in 0..jar_count {
    match (start.jars[jar], @jars[jar]) {
      (some(before), some(after)) => after.singer == in_the_dark(before.singer, minutes)
        and (if midnights == 0 { after.heard == before.heard } else { after.heard.end() == 0 })
      (none, none) => true
      else => false
    }
  }
}
