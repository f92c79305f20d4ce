import ./slow_clock { speed }

expect Rate.film.timecode(0) == "00:00:00:00"
expect Rate.pal.timecode(93_099) == "01:02:03:24"
expect Rate.film.duration(24 * 425 + 23) == "7:05"
expect [425, 3600, 36_305].map(seconds => with_hours(seconds)) == ["7:05", "1:00:00", "10:05:05"]
expect Rate.ntsc_film.milliseconds(24_000) == 1_001_000
expect [1, 2, 12].map(frames => Rate.ntsc_film.milliseconds(frames)) == [42, 83, 501]

test "drop-frame skips two labels a minute, except in every tenth" {
  frames = [1799, 1800, 17_981, 17_982, 107_892]
  expect frames.map(frame => Rate.ntsc_drop.timecode(frame))
    == ["00:00:59;29", "00:01:00;02", "00:09:59;29", "00:10:00;00", "01:00:00;00"]
}

test "a video is sought to a moment well inside its frame" (rate: Rate, thousands: u8, rest: u16) {
  frame = Int(thousands) * 1000 + rest
  (frames, seconds) = speed(rate)
  expect (rate.middle_of(frame) * F64(frames) / F64(seconds) - F64(frame) - 0.5).abs() < 0.02
}

test "a moment keeps its time at another rate" {
  expect Rate.film.convert(240, :pal, :up) == 250
  expect Rounding.all.map(rounding => Rate.film.convert(13, :pal, rounding)) == [13, 14, 14]
  expect Rate.ntsc_film.convert(24_000, :film, :down) == 24_024
}
