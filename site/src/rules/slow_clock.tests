// A slow model of timecode and of the clock, for the tests of what's read and written. It's taken
// from the standards, and uses nothing of Rate but its names.
import ./span { Span }
import ./timecode { Rate }

// How many frames are shown in how many seconds.
pub table speed(rate: Rate) -> (Int, Int) {
  :ntsc_film          => (24_000, 1001)
  :film               => (24, 1)
  :pal                => (25, 1)
  :ntsc_drop or :ntsc => (30_000, 1001)
  :thirty             => (30, 1)
}

// The frames in a second of timecode.
pub fn per_second(rate: Rate) -> Int { speed(rate).0.ceil_div(speed(rate).1) }

// Counts off the minutes before a frame.
pub fn timecode_of(frame: Int, rate: Rate) -> Text {
  fps = per_second(rate)
  var label = frame, minute = 0
  while label >= 60 * fps {
    label -= 60 * fps
    minute += 1
    if rate is :ntsc_drop and minute % 10 != 0 { label += 2 }
  }

  [h, m, s, f] = [minute / 60, minute % 60, label / fps, label % fps].map(part => part.zero_pad(2))
    else panic("there are four")
  if rate is :ntsc_drop { "{h}:{m}:{s};{f}" } else { "{h}:{m}:{s}:{f}" }
}

// The first frame of a second of timecode, found by counting off the minutes before it.
pub fn first_frame_of(seconds: Int, rate: Rate) -> Int {
  var frame = seconds * per_second(rate)
  for minute in 1..=seconds / 60 {
    if rate is :ntsc_drop and minute % 10 != 0 and minute * 60 < seconds { frame -= 2 }
  }

  frame
}

// When a frame begins, to the nearest millisecond, as 300.300.
pub fn seconds_of(frame: Int, rate: Rate) -> Text {
  (frames, seconds) = speed(rate)
  tenths = frame * seconds * 10_000 / frames
  ms = tenths / 10 + if tenths % 10 >= 5 { 1 } else { 0 }
  "{ms / 1000}.{(ms % 1000).zero_pad(3)}"
}

// The whole seconds that are less than one from a frame's start. The nearer comes first, or the
// earlier if they're as near.
pub fn seconds_beside(frame: Int, rate: Rate) -> List<Int> {
  (frames, seconds) = speed(rate)
  (whole, rest) = (frame * seconds / frames, frame * seconds % frames)
  if rest == 0 { return [whole] }
  if rest <= frames - rest { [whole, whole + 1] } else { [whole + 1, whole] }
}

// The frames that can be heard between two times in milliseconds, as a start and an end.
pub fn frames_heard(from: Int, to: Int, rate: Rate) -> (Int, Int) {
  (frames, seconds) = speed(rate)
  (from * frames / (seconds * 1000), (to * frames).ceil_div(seconds * 1000))
}

// Whether some of a line has been played by this second, and some is still to come.
pub fn cuts(second: Int, lines: [Span], rate: Rate) -> Bool {
  (frames, seconds) = speed(rate)
  (finished, begun) = (second * frames / seconds, (second * frames).ceil_div(seconds))
  lines.any(line => begun > line.start and finished < line.end)
}
