import ./slow_clock { first_frame_of, frames_heard, timecode_of }
import ./timebase { day_seconds }

// A time in a list that counts from the first frame.
fn in_list(text: Str, rate: Rate, rounding: Rounding) -> Int? {
  read_list_time(text, Timebase { rate }, rounding)
}

test "a timecode reads back as its frame" (rate: Rate, thousands: u8, rest: u16) {
  frame = Int(thousands) * 1000 + rest
  expect in_list(rate.timecode(frame), rate, :nearest) == frame
}

test "timecode agrees with counting, on both sides of every minute of six hours" {
  rate = Rate.all[each(0..Rate.all.size)]
  for minute in 1..=360 {
    start = in_list("{minute / 60}:{minute % 60}:00:02", rate, :down) else panic("it's a timecode")
    for frame in start - 4..start + 2 {
      expect rate.timecode(frame) == timecode_of(frame, rate)
      expect in_list(timecode_of(frame, rate), rate, :down) == frame
    }
  }
}

test "one moment can be written in several ways" {
  text = each("00:01:23:12", "00:01:23,500", "1:23.5", " 83.5 ", "83.500000001")
  expect in_list(text, :film, :down) == 2004
}

test "a time between two frames is rounded as asked" {
  expect Rounding.all.map(rounding => in_list("1.01", :pal, rounding) else -1) == [25, 25, 26]
  expect Rounding.all.map(rounding => in_list("1.03", :pal, rounding) else -1) == [25, 26, 26]
  expect in_list("1001", :ntsc_film, :up) == 24_000
}

test "what isn't a time is refused" {
  text = each(
    "",
    "soon",
    "-3",
    "1:60",
    "1.",
    "1.2.3",
    "0:0:0:24",
    "0:0:1;02",
    "1:2:3:4:5",
    "99999999999999999999",
  )
  expect in_list(text, :film, :down) is none
  expect read_typed_time(text, Timebase { rate: :film }, :down) fails BadTime.not_a_time
}

test "a semicolon only comes before a drop-frame timecode's frames" {
  expect in_list(each("1;02", "0:01;02"), :ntsc_drop, :down) is none
}

test "a list can't have a label that drop-frame skips" {
  expect in_list("00:01:00;01", :ntsc_drop, :down) is none
}

test "a typed time with colons and no fraction is a timecode" (
  rate: Rate,
  minutes: u8,
  rounding: Rounding,
) {
  for second in [0, 1, 59] {
    frame = first_frame_of(Int(minutes) * 60 + second, rate)
    clock = "{minutes / 60}:{minutes % 60}:{second}"
    for text in ["{minutes}:{second.zero_pad(2)}", " {clock} ", "{clock}:00"] {
      expect read_typed_time(text, Timebase { rate }, rounding) == frame
    }
  }
}

test "any other typed time is by the clock, and so is a list's 40:00" {
  expect read_typed_time(each("2400", "40:00.0", "0:40:00,000"), Timebase { rate: :ntsc_film }, :up)
    == 57_543
  expect in_list("40:00", :ntsc_film, :up) == 57_543
}

expect read_typed_time("40:00", Timebase { rate: :ntsc_drop }, :down) == 71_928

test "each timecode of the day is read as its own frame" (
  master: Timebase,
  thousands: u8,
  rest: u16,
) {
  frame = (Int(thousands) * 1000 + rest) % master.first_frame_from(day_seconds)
  expect read_typed_time(master.timecode(frame), master, Rounding.all[each(0..3)]) == frame
}

test "a ruler's label is the master's, and seconds count from the first frame" (master: Timebase) {
  for second in [0, 1, 59, 750].map(seconds => master.example(seconds)) {
    expect read_typed_time(master.label(second), master, :nearest)
      == first_frame_of(second, master.rate) - first_frame_of(master.start, master.rate)
  }

  expect read_typed_time(each("300", "300.0"), master, :up) == in_list("300", master.rate, :up)
}

type Millisecond = Int where 0 <= it < 1000

test "a typed time with a colon and a fraction is where a list of the master's would have it" (
  master: Timebase,
  seconds_in: i16,
  millisecond: Millisecond,
) {
  second = (master.start + seconds_in).clamp(0, day_seconds - 1)
  time = (second - master.start) * 1000 + millisecond
  for text in [".", ","].map(mark => "{master.label(second)}{mark}{millisecond.zero_pad(3)}") {
    if time < 0 {
      for rounding in Rounding.all {
        expect read_typed_time(text, master, rounding) fails BadTime.before_start
      }
    } else {
      expect (read_typed_time(text, master, :down), read_typed_time(text, master, :up))
        == frames_heard(time, time, master.rate)
      expect read_typed_time(text, master, :nearest) == read_list_time(text, master, :nearest)
    }
  }
}

test "no text makes the reader panic" (rate: Rate, text: Text) {
  _ = in_list(text, rate, :up)
  _ = read_typed_time(text, Timebase { rate }, :up) catch _ { return }
}

test "a start is a timecode on a whole second, or blank" {
  expect ["", " ", "00:00:00:00", "01:00:00:00", " 10:00:00 ", "00:59:00:00", "23:59:59:00"].map(
    text => read_typed_start(text, :pal)
  ) == [0, 0, 0, 3600, 36_000, 3540, 86_399]
  expect read_typed_start(each("00:59:30;00", "00:59:30:00"), :ntsc_drop) == 3570
  expect read_typed_start(
    each("soon", "3600", "1:00:00.0", "01:00:00:25", "01:00:00;00"),
    :pal,
  ) fails BadStart.not_a_timecode
  expect read_typed_start(each("01:00:00;12", "00:59:00;02"), :ntsc_drop) fails BadStart.mid_second
  expect read_typed_start(each("00:59:00;00", "59:00"), :ntsc_drop) fails BadStart.skipped
  expect read_typed_start("24:00:00:00", :pal) fails BadStart.past_midnight
}
