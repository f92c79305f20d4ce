// The ways in which a time can be written, and the numbers that its digits stand for. Which frame
// that means depends on where it was written, which is for reading_times.stet to say.
import ./timecode { Rate, one_second }

// Parses a timecode with all four parts, such as 00:01:23:12, as its seconds and its frames.
pub fn parse_full_timecode(text: Str, rate: Rate) -> (Int, Int)? {
  if text.has(';') and rate.dropped == 0 { return none }
  plain = text.trim().replace(";", ":")
  if plain.count(":") != 3 { return none }
  (clock, digits) = plain.cut_last(':')
  frames = try parse_number(try digits)
  if frames >= rate.base { none } else { (try parse_seconds(clock), frames) }
}

// The same, but it may leave out its frames, as 40:00 does. Only a field takes that for a timecode.
pub fn parse_typed_timecode(text: Str, rate: Rate) -> (Int, Int)? {
  if parse_full_timecode(text, rate) is some(timecode) { return timecode }
  if text.has(':') { (try parse_seconds(text), 0) } else { none }
}

// Parses a time by the clock, such as 00:01:23,500, 1:23.5 or 83.5, as microseconds.
pub fn parse_clock_time(text: Str) -> Int? {
  plain = text.trim().replace(",", ".")
  (whole, fraction) = plain.cut('.')
  try parse_seconds(whole) * one_second + try parse_fraction(fraction else "0")
}

// Parses 90, 1:30 or 0:01:30, up to a day.
pub fn parse_seconds(text: Str) -> Int? {
  claim never panics
  claim if result is some(seconds) { 0 <= seconds <= 86_400 }

  parts = text.trim().split(':').list()
  if parts.size > 3 { return none }
  var seconds = 0
  for i, part in parts {
    invariant 0 <= seconds < [1, 1_000_000, 60_000_000, 3_600_000_000][i]

    number = try parse_number(part)
    if i > 0 and number >= 60 { return none }
    seconds = seconds * 60 + number
  }

  if seconds > 86_400 { none } else { seconds }
}

expect parse_seconds("0:0:1:02") is none

// Parses the digits after a decimal point as microseconds.
fn parse_fraction(digits: Str) -> Int? {
  if digits.is_empty() or not digits.bytes.all(byte => byte.is_digit()) { return none }
  parse_number(digits.first_bytes(6).pad_end(6, fill: '0'))
}

fn parse_number(text: Str) -> Int? {
  claim if result is some(number) { 0 <= number < 1_000_000 }

  if text.size > 6 { none } else { Int(try text.parse_digits(10)) }
}
