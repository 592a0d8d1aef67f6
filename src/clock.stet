// Times within one day's timetable, to the minute.

// Minutes since the midnight that starts the timetable's day. As in railway timetables, the hours
// go on past 24, so that a later time is always a larger number. The end is what HH:MM can write.
pub type Time = Int where 0 <= it < 100 * 60

pub const last_minute: Time = 100 * 60 - 1

// How long something takes. A day's timetable has no use for more than a day.
pub type Minutes = Int where 0 <= it <= 24 * 60

// Reads a time such as 9:05, 09:05 or 24:10.
pub fn parse(text: Str) -> Time? {
  (hour_digits, some(minute_digits)) = text.cut(':') else return none
  if hour_digits.size > 2 or minute_digits.size != 2 { return none }
  hour = try hour_digits.parse_digits(10)
  minute = try minute_digits.parse_digits(10)
  if hour >= 100 or minute >= 60 { return none }
  Time.of(hour * 60 + minute)
}

pub fn format(time: Time) -> Text { "{(time / 60).zero_pad(2)}:{(time % 60).zero_pad(2)}" }

test "a time reads back as it's written" (time: Time) { expect parse(format(time)) == time }

expect parse("9:05") == 545
expect parse("24:10") == 1450

test "anything else isn't a time" {
  expect parse(each("", "9", "0905", "9:5", "09:60", "-1:00", "100:00", ":30", "09:05:00")) is none
}
