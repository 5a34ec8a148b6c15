// Times and lengths are whole seconds, so nothing is ever rounded.
import time { TimeOfDay }

pub const minute = 60
pub const hour = 3600
pub const day = 86_400

// A reading of the studio's wall clock, in seconds from the start of 1970. Every midnight is a
// multiple of `day`, and a show that runs past one just keeps counting.
pub type Time = Int where 0 <= it <= 1_000_000_000_000

// How long a song or an announcement runs.
pub type Length = Int where 1 <= it <= day

// Whether two stretches of time share a second. Each includes its start and not its end.
pub fn overlap(start: Int, end: Int, other_start: Int, other_end: Int) -> Bool {
  start < other_end and other_start < end
}

// Writes a time as 21:07.
pub fn to_the_minute(time: Int) -> Text {
  of_day = time.floor_mod(day)
  "{(of_day / hour).zero_pad(2)}:{(of_day % hour / minute).zero_pad(2)}"
}

// Writes a time as 21:07:45.
pub fn to_the_second(time: Int) -> Text {
  "{to_the_minute(time)}:{time.floor_mod(minute).zero_pad(2)}"
}

// Writes a length as 3:05, or as 1:03:05 from an hour up.
pub fn length_text(seconds: Int) -> Text {
  rest = (seconds % minute).zero_pad(2)
  if seconds < hour { return "{seconds / minute}:{rest}" }
  "{seconds / hour}:{(seconds % hour / minute).zero_pad(2)}:{rest}"
}

// Writes a wait as "27 min 58 s", where 27:58 could be taken for a time of day.
pub fn in_words(seconds: Int) -> Text {
  parts = [(seconds / hour, "h"), (seconds % hour / minute, "min"), (seconds % minute, "s")]
  parts.filter(((count, _)) => count > 0).map(((count, unit)) => "{count} {unit}").join(" ")
}

// Reads a length such as 3:05 or 1:03:05. A bare number could mean minutes or seconds, so it's
// refused.
pub fn read_length(text: Str) -> Length? {
  match text.trim().split(':').list() {
    [minutes, seconds] => Length.of(try leading(minutes) * minute + try under_sixty(seconds))
    [hours, minutes, seconds] => Length.of(
      try leading(hours) * hour + try under_sixty(minutes) * minute + try under_sixty(seconds)
    )
    else => none
  }
}

fn leading(digits: Str) -> Int? {
  if digits.size > 4 { return none }
  digits.parse_digits(10)
}

fn under_sixty(digits: Str) -> Int? {
  number = try leading(digits)
  if digits.size == 2 and number < 60 { number } else { none }
}

// A form's field holds a TimeOfDay, and the rules count seconds from midnight.
pub fn from_field(field: TimeOfDay) -> Int { field.ms_since_midnight() / 1000 }
pub fn to_field(of_day: Int) -> TimeOfDay { TimeOfDay.from_ms_since_midnight(of_day * 1000) }

// The last time that the clock showed `of_day`, up to and including now.
pub fn latest(of_day: Int, now: Time) -> Time { now - (now - of_day).floor_mod(day) }
