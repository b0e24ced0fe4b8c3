// Times are counted in minutes from the midnight before the first call, so they may run past a day.

pub const minutes_a_day = 24 * 60

pub type TimeOfDay = Int where 0 <= it < minutes_a_day

// Gives a time as a clock shows it, such as "5:30 pm".
pub fn time_of_day(time: Int) -> Text {
  hour = time % minutes_a_day / 60
  half = if hour < 12 { "am" } else { "pm" }
  "{(hour + 11) % 12 + 1}:{(time % 60).zero_pad(2)} {half}"
}

// The same, with its day if that isn't the first.
pub fn time_and_day(time: Int) -> Text {
  match time / minutes_a_day {
    0 => time_of_day(time)
    1 => "{time_of_day(time)} next day"
    else => "{time_of_day(time)} on day {time / minutes_a_day + 1}"
  }
}

pub fn duration(minutes: Int) -> Text {
  if minutes < 60 { return "{minutes} min" }
  if minutes % 60 == 0 { "{minutes / 60} h" } else { "{minutes / 60} h {minutes % 60} min" }
}

expect time_of_day(0) == "12:00 am"
expect time_of_day(12 * 60 + 5) == "12:05 pm"
expect time_and_day(23 * 60 + 59) == "11:59 pm"
expect time_and_day(24 * 60) == "12:00 am next day"
expect time_and_day(57 * 60) == "9:00 am on day 3"
expect [0, 59, 60, 135].map(duration) == ["0 min", "59 min", "1 h", "2 h 15 min"]
