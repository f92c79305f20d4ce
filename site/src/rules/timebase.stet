// A master's first frame needn't be 00:00:00:00. Frames still count from 0, and this file turns
// them into the master's timecodes and back.
import ./timecode { Rate, Rounding, minutes_and_seconds, with_hours }

pub const day_seconds = 86_400

pub type StartSecond = Int where 0 <= it < day_seconds

// How an episode's frames are named. Its first is at `start` seconds of timecode.
pub data Timebase { rate: Rate, start: StartSecond = 0 }

// How many frames there would be from 00:00:00:00 to the first one.
fn Timebase.offset(self) -> Int { @rate.first_frame_from(@start) }

// A frame's timecode, as its seconds and its frames.
pub fn Timebase.timecode_parts(self, frame: Int) -> (Int, Int) {
  @rate.timecode_parts(@offset() + frame)
}

pub proof fn timecodes_go_up(timebase: Timebase, frame: Int, other: Int) {
  require frame >= 0 and other >= 0
  claim (frame < other) == (timebase.timecode_parts(frame) < timebase.timecode_parts(other))
}

pub fn Timebase.timecode(self, frame: Int) -> Text {
  claim if @start == 0 { result == @rate.timecode(frame) }

  @rate.timecode(@offset() + frame)
}

// The frame with a timecode, or none if drop-frame skips that one. It's negative before the start.
pub fn Timebase.frame_with(self, seconds: Int, frames: Int) -> Int? {
  require seconds >= 0 and 0 <= frames < @rate.base
  claim if result is some(frame) { @timecode_parts(frame) == (seconds, frames) }

  try @rate.frame_labeled(seconds * @rate.base + frames) - @offset()
}

// The frame with a timecode, or the first one after it if the rate lacks that timecode. It's
// negative before the start.
pub fn Timebase.first_frame_from(self, seconds: Int, frames: Int = 0) -> Int {
  @rate.first_frame_from(seconds, frames: frames) - @offset()
}

// The frame with the same timecode in another timebase, as Rate.convert_timecode finds it. It's
// negative if that one starts later.
pub fn Timebase.convert_timecode(self, frame: Int, to: Timebase, rounding: Rounding) -> Int {
  @rate.convert_timecode(@offset() + frame, to.rate, rounding) - to.offset()
}

// Whatever the start is, a frame's timecode leads back to that frame.
pub proof fn timecodes_find_their_frames(timebase: Timebase, frame: Size) {
  claim if timebase.timecode_parts(frame) returns (seconds, frames) {
    timebase.first_frame_from(seconds, frames: frames) == frame
  }
}

// Writes a second of timecode as the ruler does. From zero, it counts on in minutes past the hour.
pub fn Timebase.label(self, seconds: Int) -> Text {
  if @start == 0 { minutes_and_seconds(seconds) } else { with_hours(seconds) }
}

// A second of timecode for a field's hint, which is some way into the episode if the day has room.
pub fn Timebase.example(self, seconds_in: Int) -> Int { min(@start + seconds_in, day_seconds - 1) }
