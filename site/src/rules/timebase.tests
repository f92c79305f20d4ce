import ./slow_clock { first_frame_of, frames_heard, timecode_of }

test "a start is a timecode on a whole second, or blank" {
  expect ["", " ", "00:00:00:00", "01:00:00:00", " 10:00:00 ", "00:59:00:00", "23:59:59:00"].map(
    text => read_start(text, :pal)
  ) == [0, 0, 0, 3600, 36_000, 3540, 86_399]
  expect read_start(each("00:59:30;00", "00:59:30:00"), :ntsc_drop) == 3570
  expect read_start(
    each("soon", "3600", "1:00:00.0", "01:00:00:25", "01:00:00;00"),
    :pal,
  ) fails BadStart.not_a_timecode
  expect read_start(each("01:00:00;12", "00:59:00;02"), :ntsc_drop) fails BadStart.mid_second
  expect read_start(each("00:59:00;00", "59:00"), :ntsc_drop) fails BadStart.skipped
  expect read_start("24:00:00:00", :pal) fails BadStart.past_midnight
}

test "in drop-frame, the labels that are skipped are the master's" {
  master = Timebase { rate: :ntsc_drop, start: 3570 }
  expect [0, 899, 900, 9891, 9892].map(frame => master.timecode(frame))
    == ["00:59:30;00", "00:59:59;29", "01:00:00;00", "01:04:59;29", "01:05:00;02"]
}

test "a frame's timecode agrees with counting on from the start" (master: Timebase, frame: u16) {
  expect master.timecode(frame)
    == timecode_of(first_frame_of(master.start, master.rate) + frame, master.rate)
}

test "each timecode of the day is read as its own frame" (
  master: Timebase,
  thousands: u8,
  rest: u16,
) {
  frame = (Int(thousands) * 1000 + rest) % master.first_frame_from(day_seconds)
  expect master.read_place(master.timecode(frame), Rounding.all[each(0..3)]) == frame
}

test "a ruler's label is the master's, and seconds count from the first frame" (master: Timebase) {
  for second in [0, 1, 59, 750].map(seconds => master.example(seconds)) {
    expect master.read_place(master.label(second), :nearest)
      == first_frame_of(second, master.rate) - first_frame_of(master.start, master.rate)
  }

  expect master.read_place(each("300", "300.0"), :up) == master.rate.read("300", :up)
}

type Millisecond = Int where 0 <= it < 1000

test "a place with a colon and a fraction is where a list of the master's times would have it" (
  master: Timebase,
  seconds_in: i16,
  millisecond: Millisecond,
) {
  second = (master.start + seconds_in).clamp(0, day_seconds - 1)
  time = (second - master.start) * 1000 + millisecond
  for text in [".", ","].map(mark => "{master.label(second)}{mark}{millisecond.zero_pad(3)}") {
    [down, nearest, up] = Rounding.all.filter_map(rounding => master.read_place(text, rounding))
      else panic("it's a time")
    if time < 0 {
      expect down < 0 and nearest < 0 and up < 0
    } else {
      expect (down, up) == frames_heard(time, time, master.rate)
      expect nearest == master.read(text, :nearest)
    }
  }
}
