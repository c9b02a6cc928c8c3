// Times as frames carry them.
import time

// Milliseconds since the start of 1970 in UTC, up to the end of the year 9999.
pub const latest = 253_402_300_799_999
pub type Time = Int where 0 <= it <= latest

// A timestamp that's finer than a millisecond is refused, since rounding could merge two instants.
fn from_timestamp(timestamp: time.Timestamp) -> Time? {
  (seconds, nanos) = timestamp.to_parts()
  if nanos % 1_000_000 != 0 { return none }
  Time.of(seconds * 1000 + nanos / 1_000_000)
}

const seconds_at = "2027-01-07T08:00:".size
const decimal_characters = ascii_set(".0123456789")

pub fn parse(text: Str) -> Time? {
  timestamp = time.Timestamp.parse(text) catch _ { return none }

  // That reads a leap second as the second after it, and drops any digits after the ninth. Either
  // could merge two instants too.
  seconds = text.bytes[seconds_at..text.bytes.skip(seconds_at, decimal_characters)]
  if seconds.starts_with("60") { return none }
  if seconds.size > "00.000".size and seconds["00.000".size..].any(digit => digit != '0') {
    return none
  }

  from_timestamp(timestamp)
}

pub fn format(at: Time) -> Text { time.format(Moment.from_ms(at)) }

// A time on the command line.
pub data Argument { time: Time }

pub Argument is Shown {
  fn text(self) -> Text { format(@time) }
}

pub Argument is FromText {
  misfit = "must look like 2027-01-07T08:00:00Z, and be a whole millisecond from 1970 on, outside a leap second"

  fn read(text: Str) -> Argument? { Argument { time: try parse(text) } }
}

test "a time reads back" (at: Time) { expect parse(format(at)) == at }

test "a time that a frame can't carry is refused" {
  expect parse("1970-01-01T01:00:01.5+01:00") == 1500
  expect parse(each("1969-12-31T23:59:59.999Z", "2027-01-07T08:00:00.0001Z", "08:00", "")) is none
}

test "a time is never moved to another instant's" {
  expect parse(
    each("2016-12-31T23:59:60Z", "2017-01-01T00:59:60.5+01:00", "2027-01-07T08:00:00.0000000001Z")
  ) is none
  expect parse("1970-01-01 01:00:59.601000000000+0100") == 59_601
}
