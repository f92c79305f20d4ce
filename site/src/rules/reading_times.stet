// Reads a time as a frame. There's a reader for each place where one is written, because the same
// text means different things in each:
//
//                        00:40:00:00   40:00         40:00.5       2400
//   read_list_time       timecode      clock         clock         clock
//   read_typed_time      timecode      timecode      clock         clock, from the first frame
//   read_typed_length    as a typed time, but from zero whatever the master starts at
//   read_typed_start     timecode      timecode      refused       refused
import ./notation { parse_clock_time, parse_full_timecode, parse_typed_timecode }
import ./timebase { StartSecond, Timebase }
import ./timecode { Rate, Rounding, one_second }

// Reads a time in a pasted list, which is negative if it's before the start. A time by the clock
// has the start's seconds taken off, and not its frames, which last longer than that at some rates.
pub fn read_list_time(text: Str, timebase: Timebase, rounding: Rounding) -> Int? {
  spec rate = timebase.rate
  claim if timebase.start == 0 { result == frame_from_zero(text, rate, rounding) }
  claim if result is some(frame) and parse_full_timecode(text, rate) is some(timecode) {
    timebase.timecode_parts(frame) == timecode
  }

  // A time that's rounded outward loses none of what's heard, and gains less than a frame.
  claim if result is some(frame)
      and parse_full_timecode(text, rate) is none
      and parse_clock_time(text) is some(time) {
    error = frame * rate.period_ms * 1000 - (time - timebase.start * 1_000_000) * rate.base
    error.abs() < rate.period_ms * 1000
      and (rounding is not :down or error <= 0)
      and (rounding is not :up or error >= 0)
  }

  if parse_full_timecode(text, timebase.rate) is some((seconds, frames)) {
    return timebase.frame_with(seconds, frames)
  }

  timebase.rate.frame_at(try parse_clock_time(text) - timebase.start * one_second, rounding)
}

// What a list's time means when there's no start to take off.
spec fn frame_from_zero(text: Str, rate: Rate, rounding: Rounding) -> Int? {
  if parse_full_timecode(text, rate) is some((seconds, frames)) {
    return rate.frame_labeled(seconds * rate.base + frames)
  }

  rate.frame_at(try parse_clock_time(text), rounding)
}

// Why a field refuses a time. Where the episode ends, and whether a scene runs backward, are for
// the field to check.
pub type BadTime = not_a_time | before_start | after_end | backward

// Reads a time that's typed into Go to or a scene's field.
pub fn read_typed_time(text: Str, master: Timebase, rounding: Rounding) -> Int {
  spec rate = master.rate
  claim if succeeds { result >= 0 }

  // A time by the clock is refused just if it's before the start. Otherwise it's as far in as it
  // says, to within a frame. With a colon it's the master's.
  claim if parse_typed_timecode(text, rate) is none and parse_clock_time(text) is some(time) {
    since_start = if text.has(':') { time - master.start * 1_000_000 } else { time }
    if since_start < 0 {
      fails :before_start
    } else {
      succeeds
        and (result * rate.period_ms * 1000 - since_start * rate.base).abs() < rate.period_ms * 1000
    }
  }

  if parse_typed_timecode(text, master.rate) is some((seconds, frames)) {
    frame = master.first_frame_from(seconds, frames: frames)
    if frame < 0 { fail BadTime.before_start }
    return frame
  }

  var microseconds = parse_clock_time(text) else fail BadTime.not_a_time
  if text.has(':') { microseconds -= master.start * one_second }
  if microseconds < 0 { fail BadTime.before_start }
  master.rate.frame_at(microseconds, rounding)
}

// Reads the episode's length, as a number of frames.
pub fn read_typed_length(text: Str, rate: Rate) -> Int? {
  read_typed_time(text, Timebase { rate }, :nearest) catch _ { none }
}

pub type BadStart = not_a_timecode | mid_second | skipped | past_midnight

// Reads the timecode of the first frame, which may be left blank.
pub fn read_typed_start(text: Str, rate: Rate) -> StartSecond {
  claim if succeeds {
    Timebase { rate, start: result }.timecode_parts(0) == (result, 0)
  }

  if text.is_blank() { return 0 }
  (seconds, frames) = parse_typed_timecode(text, rate) else fail BadStart.not_a_timecode
  if frames != 0 { fail BadStart.mid_second }
  if rate.timecode_parts(rate.first_frame_from(seconds)) != (seconds, 0) { fail BadStart.skipped }
  StartSecond.of(seconds) else fail BadStart.past_midnight
}
