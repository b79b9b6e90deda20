// How the page puts an insect into words.
import ../rules/clock { Part, Period }
import ../rules/forecast { Forecast }
import ../rules/hours { day_length, length_text, time_text }
import ../rules/insect { Insect, Kind, Singer }
import ../rules/names { Names }
import ../rules/nursery { Clutch }
import ../rules/track { Track }
import ../rules/watch { Place, Watch }

pub fn descent(insect: Insect) -> Text {
  if insect.generation == 0 { return "Wild {insect.kind.name}" }
  "{insect.kind.title}, generation {insect.generation}"
}

pub fn against_our_day(period: Period) -> Text {
  direction = if period > day_length { "longer" } else { "shorter" }
  "{length_text((period - day_length).abs())} {direction} than ours"
}

pub table effect_of_light(part: Part) -> Str {
  :early_night => "Early in its night: light now delays it."
  :late_night  => "Late in its night: light now advances it."
  :day         => "Its daytime: light now doesn't move it."
}

pub table habit(kind: Kind) -> Str {
  :cicada  => "around its noon"
  :katydid => "around its midnight, if it's dark"
}

pub fn drift(forecast: Forecast, place: Place) -> Text {
  if forecast.is_settled(place) { return "Settled into its shift" }
  minutes = forecast.drifts[place]
  if minutes == 0 { return "None tomorrow, but it won't hold" }
  "{length_text(minutes.abs())} {if minutes > 0 { "later" } else { "earlier" }} a day"
}

pub fn next_song(singer: Singer, watch: Watch) -> Text {
  minutes = watch.minute + singer.minutes_until_song()
  "day {watch.today.number + minutes / day_length} at {time_text(minutes % day_length)}"
}

pub fn origin(clutch: Clutch, names: Names) -> Text {
  if clutch.parents.is_empty() { return "from the garden" }
  "of {clutch.parents.map(parent => names.of_born(parent)).join(" and ")}"
}

pub fn ask_to_free(names: [Text]) -> Text {
  if names.size < 2 { return "Set {names.join("")} free?" }
  "Set {names[..names.size - 1].join(", ")} and {names[names.size - 1]} free?"
}

pub fn times(track: Track) -> Text {
  track.stretches.map(stretch => "{time_text(stretch.from)}–{time_text(stretch.to)}").join(", ")
}
