// Times of day. A regatta file covers one day, and everything is timed to the second.

pub const seconds_per_day = 86_400

// Seconds since midnight.
pub type Time = Int where 0 <= it < seconds_per_day

// Reads 9:05:30 or 09:05:30. The seconds are required, since to supply them would invent a time.
pub fn parse(text: Str) -> Time? {
  parts = text.split(':').list()
  [hours, minutes, seconds] = parts else return none
  if hours.size > 2 or minutes.size != 2 or seconds.size != 2 { return none }
  hour = try hours.parse_digits(10)
  minute = try minutes.parse_digits(10)
  second = try seconds.parse_digits(10)
  if hour > 23 or minute > 59 or second > 59 { return none }
  Time.of(hour * 3600 + minute * 60 + second)
}

pub fn show(time: Time) -> Text {
  "{(time / 3600).zero_pad(2)}:{(time / 60 % 60).zero_pad(2)}:{(time % 60).zero_pad(2)}"
}

// Shows the time from `from` to `to` as 12:05, or as 1:12:05 if it's an hour or more.
pub fn show_elapsed(from: Time, to: Time) -> Text {
  require from <= to

  elapsed = to - from
  seconds = (elapsed % 60).zero_pad(2)
  if elapsed < 3600 { return "{elapsed / 60}:{seconds}" }
  "{elapsed / 3600}:{(elapsed / 60 % 60).zero_pad(2)}:{seconds}"
}

expect parse("9:05:30") == 32_730

expect parse(each("10:30", "24:00:00", "10:60:00", "10:00:60", "10:5:00", ":05:00", "+1:05:00"))
  is none

expect show_elapsed(100, 825) == "12:05"
expect show_elapsed(0, 3605) == "1:00:05"

test "a time reads back as it was shown" (time: Time) { expect parse(show(time)) == time }
