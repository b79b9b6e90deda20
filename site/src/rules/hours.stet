// Time on the keeper's own clock, which is counted in whole minutes from midnight.

pub const hour = 60
pub const day_length = 24 * hour

pub type Minute = Int where 0 <= it < day_length

// Writes a time of day, as in "06:30". The end of the day is "24:00".
pub fn time_text(minutes: Int) -> Text {
  "{(minutes / hour).zero_pad(2)}:{(minutes % hour).zero_pad(2)}"
}

// Writes a length of time, as in "45 min", "3 h" or "3 h 05".
pub fn length_text(minutes: Int) -> Text {
  if minutes < hour { return "{minutes} min" }
  if minutes % hour == 0 { return "{minutes / hour} h" }
  "{minutes / hour} h {(minutes % hour).zero_pad(2)}"
}

expect time_text(0) == "00:00" and time_text(395) == "06:35" and time_text(1440) == "24:00"
expect length_text(59) == "59 min" and length_text(60) == "1 h" and length_text(185) == "3 h 05"
