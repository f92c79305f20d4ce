import ./slow_clock { first_frame_of, speed, timecode_of }
import ./timebase { Timebase }

expect Rate.film.timecode(0) == "00:00:00:00"
expect Rate.pal.timecode(93_099) == "01:02:03:24"
expect Rate.film.duration(24 * 425 + 23) == "7:05"
expect [425, 3600, 36_305].map(seconds => with_hours(seconds)) == ["7:05", "1:00:00", "10:05:05"]
expect Rate.ntsc_film.milliseconds(24_000) == 1_001_000
expect [1, 2, 12].map(frames => Rate.ntsc_film.milliseconds(frames)) == [42, 83, 501]

test "drop-frame skips two labels a minute, except in every tenth" {
  frames = [1799, 1800, 17_981, 17_982, 107_892]
  expect frames.map(frame => Rate.ntsc_drop.timecode(frame))
    == ["00:00:59;29", "00:01:00;02", "00:09:59;29", "00:10:00;00", "01:00:00;00"]
  expect Rate.ntsc_drop.read("00:01:00;01", :down) is none
}

test "a timecode reads back as its frame" (rate: Rate, thousands: u8, rest: u16) {
  frame = Int(thousands) * 1000 + rest
  expect rate.read(rate.timecode(frame), :nearest) == frame
}

test "timecode agrees with counting, on both sides of every minute of six hours" {
  rate = Rate.all[each(0..Rate.all.size)]
  for minute in 1..=360 {
    start = rate.read("{minute / 60}:{minute % 60}:00:02", :down) else panic("it's a timecode")
    for frame in start - 4..start + 2 {
      expect rate.timecode(frame) == timecode_of(frame, rate)
      expect rate.read(timecode_of(frame, rate), :down) == frame
    }
  }
}

test "one moment can be written in several ways" {
  text = each("00:01:23:12", "00:01:23,500", "1:23.5", " 83.5 ", "83.500000001")
  expect Rate.film.read(text, :down) == 2004
}

test "a time between two frames is rounded as asked" {
  expect Rounding.all.map(rounding => Rate.pal.read("1.01", rounding) else -1) == [25, 25, 26]
  expect Rounding.all.map(rounding => Rate.pal.read("1.03", rounding) else -1) == [25, 26, 26]
  expect Rate.ntsc_film.read("1001", :up) == 24_000
}

test "what isn't a time is refused" {
  text = each(
    "",
    "soon",
    "-3",
    "1:60",
    "1.",
    "1.2.3",
    "0:0:0:24",
    "0:0:1;02",
    "1:2:3:4:5",
    "99999999999999999999",
  )
  expect Rate.film.read(text, :down) is none
    and Timebase { rate: :film }.read_place(text, :down) is none
}

test "a semicolon only comes before a drop-frame timecode's frames" {
  expect Rate.ntsc_drop.read(each("1;02", "0:01;02"), :down) is none
}

expect read_seconds("0:0:1:02") is none

test "a place with colons and no fraction is a timecode" (
  rate: Rate,
  minutes: u8,
  rounding: Rounding,
) {
  for second in [0, 1, 59] {
    frame = first_frame_of(Int(minutes) * 60 + second, rate)
    clock = "{minutes / 60}:{minutes % 60}:{second}"
    for text in ["{minutes}:{second.zero_pad(2)}", " {clock} ", "{clock}:00"] {
      expect Timebase { rate }.read_place(text, rounding) == frame
    }
  }
}

test "any other place is by the clock, and so is a list's 40:00" {
  expect Timebase { rate: :ntsc_film }.read_place(each("2400", "40:00.0", "0:40:00,000"), :up)
    == 57_543
  expect Rate.ntsc_film.read("40:00", :up) == 57_543
}

expect Timebase { rate: :ntsc_drop }.read_place("40:00", :down) == 71_928

test "a video is sought to a moment well inside its frame" (rate: Rate, thousands: u8, rest: u16) {
  frame = Int(thousands) * 1000 + rest
  (frames, seconds) = speed(rate)
  expect (rate.middle_of(frame) * F64(frames) / F64(seconds) - F64(frame) - 0.5).abs() < 0.02
}

test "no text makes the reader panic" (rate: Rate, text: Text) {
  _ = rate.read(text, :up)
  _ = Timebase { rate }.read_place(text, :up)
}

test "a moment keeps its time at another rate" {
  expect Rate.film.convert(240, :pal, :up) == 250
  expect Rounding.all.map(rounding => Rate.film.convert(13, :pal, rounding)) == [13, 14, 14]
  expect Rate.ntsc_film.convert(24_000, :film, :down) == 24_024
}
