// Times of day, to the minute.

pub const minutes_per_day = 1440

// The minute that starts this many minutes after midnight.
pub type Minute = Int where 0 <= it < minutes_per_day

// A time on the clock, in minutes after midnight. Unlike a Minute, it can be 24:00.
pub type Time = Int where 0 <= it <= minutes_per_day

// Reads "9", "09:30" or "24:00".
pub fn read_time(text: Str) -> Time? {
  (hour_digits, after_colon) = text.cut(':')
  minute_digits = after_colon else "00"
  if hour_digits.size > 2 or minute_digits.size != 2 { return none }
  hour = try hour_digits.parse_digits(10)
  minute = try minute_digits.parse_digits(10)
  if minute >= 60 { return none }
  Time.of(hour * 60 + minute)
}

pub fn time_text(time: Time) -> Text { "{(time / 60).zero_pad(2)}:{(time % 60).zero_pad(2)}" }

pub data Hours { start: Time, end: Time } where start < end

pub fn Hours.has(self, minute: Minute) -> Bool { @start <= minute < @end }

pub Hours is Shown {
  fn text(self) -> Text { "{time_text(@start)}-{time_text(@end)}" }
}

pub Hours is FromText {
  misfit = "must be two times in order, such as 11-15 or 10:30-14:00"
  fn read(text: Str) -> Hours? {
    (from, to) = text.cut('-')
    (start, end) = (try read_time(from), try read_time(try to))
    if start < end { Hours { start, end } } else { none }
  }
}

expect Hours.read("11-14:30") == Hours { start: 660, end: 870 }
expect Hours.read(each("11", "11-", "15-11", "11-11", "1-2-3")) is none
expect read_time("9") == 540
expect read_time("24:00") == 1440
expect read_time(each("", "24:01", "9:5", "9:60", "-1", "9:", ":30", "noon", "009")) is none

test "every time reads back" (time: Time) { expect read_time(time_text(time)) == time }
