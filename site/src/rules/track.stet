// A set of the minutes in one day, kept as the stretches that a chart draws.
import json { Json }
import ./hours { day_length }

// It includes the minute `from`, and stops just before `to`.
pub data Stretch { from: Int, to: Int } where 0 <= from < to <= day_length

pub fn Stretch.length(self) -> Int { @to - @from }

pub fn Stretch.has(self, minute: Int) -> Bool { @from <= minute < @to }

pub type Track { pub readonly stretches: List<Stretch> }
  // The stretches are in order, and there's a real gap between each one and the next.
  // allow(slow-guard): a day has room for only 720 stretches, and a track seldom has over three.
  claim every later in 0..@stretches.size {
    every earlier in 0..later { @stretches[earlier].to < @stretches[later].from }
  }

pub Track is Json

pub fn Track.new() -> Track { Track { stretches: [] } }

// The track of the minutes that pass a test.
pub fn Track.of(is_marked: pure fn(Int) -> Bool) -> Track {
  claim every minute in 0..day_length { result.has(minute) == is_marked(minute) }
  claim result.total() == range_list(0, day_length).count(is_marked)

  var track = Track()
  for minute in 0..day_length {
    invariant track.end() <= minute

    if is_marked(minute) { track.mark(minute) }
  }

  track
}

pub fn Track.has(self, minute: Int) -> Bool {
  // The logbook's claims ask this, and the chart draws each stretch by its start and its length.
  claim result == any stretch in @stretches { 0 <= minute - stretch.from < stretch.length() }

  @stretches.any(stretch => stretch.has(minute))
}

// The minute after the last one that's marked.
pub fn Track.end(self) -> Int { @stretches.last()?.to else 0 }

pub fn Track.total(self) -> Int {
  claim (result == 0) == every minute in 0..day_length { not @has(minute) }

  prove if @stretches.size > 0 { @has(@stretches[0].from) }
  @stretches.sum(stretch => stretch.length())
}

// Whether it has this many minutes running.
pub fn Track.has_run_of(self, length: Int) -> Bool {
  require length > 0
  claim result == any from in 0..=day_length - length { @has_all(from, from + length) }

  prove every stretch in @stretches {
    if stretch.length() >= length { @has_all(stretch.from, stretch.from + length) }
  }

  prove every from in 0..=day_length - length {
    if @has_all(from, from + length) {
      any stretch in @stretches { stretch.length() >= length }
    }
  } by {
    if @stretches.first_where(stretch => stretch.has(from)) is some(stretch) {
      prove not @has(stretch.to)
    }
  }

  @stretches.any(stretch => stretch.length() >= length)
}

pub spec fn Track.has_all(self, from: Int, to: Int) -> Bool {
  every minute in from..to { @has(minute) }
}

// Minutes have to be marked in order.
pub fn Track.mark(edit self, minute: Int) {
  require @end() <= minute < day_length
  claim every other: Int { @has(other) == (other == minute or (old self).has(other)) }
  claim @total() == old @total() + 1
  claim @end() == minute + 1

  if @stretches.last() is some(last) and last.to == minute {
    @stretches[@stretches.size - 1] = Stretch { from: last.from, to: minute + 1 }
  } else {
    @stretches.push(Stretch { from: minute, to: minute + 1 })
  }
}
