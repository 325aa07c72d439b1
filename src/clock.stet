// Times of day and lengths of time, all in whole minutes.

pub const period_minutes = 30
pub const day_minutes = 1440

// A length of time within a day, or a time counted from the start of a day or a shift.
pub type Minutes = Int where 0 <= it <= day_minutes

// Reads hours and minutes, as in 7:30 or 07:30.
pub fn parse(text: Str) -> Minutes? {
  (hours_text, some(minutes_text)) = text.cut(':') else return none
  if not (1 <= hours_text.size <= 2) or minutes_text.size != 2 { return none }
  hours = try u8.of(try hours_text.parse_digits(10))
  minutes = try u8.of(try minutes_text.parse_digits(10))
  if minutes >= 60 { return none }
  Minutes.of(Int(hours) * 60 + Int(minutes))
}

// Reads a clock time that's on the hour or the half hour.
pub fn parse_half_hour(text: Str) -> Minutes? {
  time = try parse(text)
  if time < day_minutes and time % period_minutes == 0 { time } else { none }
}

// Writes a length of time, as in 7:30.
pub fn length_text(minutes: Int) -> Text { "{minutes / 60}:{(minutes % 60).zero_pad(2)}" }

// Writes what a clock shows this long after a midnight, as in 07:30.
pub fn time_text(minutes: Int) -> Text { length_text(minutes % day_minutes).pad_start(5, '0') }

// Writes the time between two of those, as in 10:00-11:00.
pub fn span_text(from: Int, until: Int) -> Text { "{time_text(from)}-{time_text(until)}" }

expect span_text(1410, 1470) == "23:30-00:30"

test "a length and a time read back" (minutes: Minutes) {
  expect parse(length_text(minutes)) == minutes
  expect parse(time_text(minutes)) == minutes % day_minutes
}

test "anything else is refused" {
  expect parse(each("", "9", "9:0", ":30", "9:60", "24:01", "-1:00", "9:+5", "009:00")) is none
}
