// A master's first frame needn't be 00:00:00:00. Frames still count from 0, and this file turns
// them into the master's timecodes and back.
import ./timecode { Rate, Rounding, minutes_and_seconds, read_microseconds, with_hours }

pub const day_seconds = 86_400

pub type StartSecond = Int where 0 <= it < day_seconds

// How an episode's frames are named. Its first is at `start` seconds of timecode.
pub data Timebase { rate: Rate, start: StartSecond = 0 }

pub type BadStart = not_a_timecode | mid_second | skipped | past_midnight

// Reads the timecode of the first frame, which may be left blank.
pub fn read_start(text: Str, rate: Rate) -> StartSecond {
  claim if succeeds {
    Timebase { rate, start: result }.timecode_parts(0) == (result, 0)
  }

  if text.is_blank() { return 0 }
  (seconds, frames) = rate.read_label(text) else fail BadStart.not_a_timecode
  if frames != 0 { fail BadStart.mid_second }
  if rate.timecode_parts(rate.first_frame_from(seconds)) != (seconds, 0) { fail BadStart.skipped }
  StartSecond.of(seconds) else fail BadStart.past_midnight
}

// How many frames there would be from 00:00:00:00 to the first one.
fn Timebase.offset(self) -> Int { @rate.first_frame_from(@start) }

// A frame's timecode, as its seconds and its frames.
pub fn Timebase.timecode_parts(self, frame: Int) -> (Int, Int) {
  @rate.timecode_parts(@offset() + frame)
}

pub proof fn timecodes_go_up(timebase: Timebase, frame: Int, other: Int) {
  require frame >= 0 and other >= 0
  claim (frame < other) == (timebase.timecode_parts(frame) < timebase.timecode_parts(other))
}

pub fn Timebase.timecode(self, frame: Int) -> Text {
  claim if @start == 0 { result == @rate.timecode(frame) }

  @rate.timecode(@offset() + frame)
}

// The frame with a timecode, or the first one after it if the rate lacks that timecode. It's
// negative before the start.
pub fn Timebase.first_frame_from(self, seconds: Int, frames: Int = 0) -> Int {
  @rate.first_frame_from(seconds, frames: frames) - @offset()
}

// The frame with the same timecode in another timebase, as Rate.convert_timecode finds it. It's
// negative if that one starts later.
pub fn Timebase.convert_timecode(self, frame: Int, to: Timebase, rounding: Rounding) -> Int {
  @rate.convert_timecode(@offset() + frame, to.rate, rounding) - to.offset()
}

// Whatever the start is, a frame's timecode leads back to that frame.
pub proof fn timecodes_find_their_frames(timebase: Timebase, frame: Size) {
  claim if timebase.timecode_parts(frame) returns (seconds, frames) {
    timebase.first_frame_from(seconds, frames: frames) == frame
  }
}

// Writes a second of timecode as the ruler does. From zero, it counts on in minutes past the hour.
pub fn Timebase.label(self, seconds: Int) -> Text {
  if @start == 0 { minutes_and_seconds(seconds) } else { with_hours(seconds) }
}

// A second of timecode for a field's hint, which is some way into the episode if the day has room.
pub fn Timebase.example(self, seconds_in: Int) -> Int { min(@start + seconds_in, day_seconds - 1) }

// Reads a time in a list, which is negative if it's before the start. A time by the clock has the
// start's seconds taken off, and not its frames, which last longer than that at some rates.
pub fn Timebase.read(self, text: Str, rounding: Rounding) -> Int? {
  claim if @start == 0 { result == @rate.read(text, rounding) }
  claim if result is some(frame) and @rate.read_timecode(text) is some(label) {
    @timecode_parts(frame) == label
  }

  // A time that's rounded outward loses none of what's heard, and gains less than a frame.
  claim if result is some(frame)
      and @rate.read_timecode(text) is none
      and read_microseconds(text) is some(time) {
    error = frame * @rate.period_ms * 1000 - (time - @start * 1_000_000) * @rate.base
    error.abs() < @rate.period_ms * 1000
      and (rounding is not :down or error <= 0)
      and (rounding is not :up or error >= 0)
  }

  if @rate.read_timecode(text) is not none { return try @rate.read(text, rounding) - @offset() }
  @rate.frame_at(try read_microseconds(text) - @start * 1_000_000, rounding)
}

// Reads a place on the timeline, which is negative if it's before the start. There 40:00 is a
// timecode, as it is on the ruler, and 40:00.5 is read as in a list of the master's times. Bare
// seconds count from the first frame.
pub fn Timebase.read_place(self, text: Str, rounding: Rounding) -> Int? {
  // A time by the clock is refused just if it's before the start. Otherwise it's as far in as it
  // says, to within a frame. With a colon it's the master's.
  claim if @rate.read_label(text) is none and read_microseconds(text) is some(time) {
    since_start = if text.has(':') { time - @start * 1_000_000 } else { time }
    result is some(frame)
      and (frame < 0) == (since_start < 0)
      and (frame * @rate.period_ms * 1000 - since_start * @rate.base).abs() < @rate.period_ms * 1000
  }

  if @rate.read_label(text) is some((seconds, frames)) {
    return @first_frame_from(seconds, frames: frames)
  }

  if not text.has(':') { return @rate.read(text, rounding) }

  // A time that's just before the start mustn't be rounded to the first frame.
  @read(text, if try @read(text, :down) < 0 { :down } else { rounding })
}
