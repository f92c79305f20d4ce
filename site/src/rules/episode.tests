import ./slow_clock { first_frame_of, speed }

type Seconds = Int where 2 <= it <= longest_hours * 3600

test "a length with colons is that much timecode from zero, at any rate and any start" (
  rate: Rate,
  seconds: Seconds,
) {
  (minutes, rest) = (seconds / 60, (seconds % 60).zero_pad(2))
  clock = "{minutes / 60}:{(minutes % 60).zero_pad(2)}:{rest}"
  for length in ["{minutes}:{rest}", clock, "{clock}:00"] {
    for start in ["", "00:59:30:00", "10:00:00:00"] {
      expect Sources { rate, length, start }.read()?.length == first_frame_of(seconds, rate)
    }
  }
}

test "a length in bare seconds or with a fraction is within half a frame of the clock" (
  rate: Rate,
  seconds: Seconds,
) {
  (frames, period) = speed(rate)
  for length in ["{seconds}", "{seconds / 60}:{(seconds % 60).zero_pad(2)}.0"] {
    found = Sources { rate, length }.read_length() else panic("it's within the limits")
    expect 2 * (found * period - seconds * frames).abs() <= period
  }
}
