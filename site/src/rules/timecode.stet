// Everything is counted in whole frames, from 0. This file converts between those, timecode and
// the clock, and writes them out.
import json { Json }

// `base` frames make one second of timecode, and really last `period_ms`. Drop-frame timecode makes
// up the difference by skipping the first `dropped` labels of nine minutes in every ten.
pub table Rate | label: Str              | base: Int | period_ms: Int | dropped: Int {
  ntsc_film    | "23.976 fps"            | 24        | 1001           | 0
  film         | "24 fps"                | 24        | 1000           | 0
  pal          | "25 fps"                | 25        | 1000           | 0
  ntsc_drop    | "29.97 fps, drop-frame" | 30        | 1001           | 2
  ntsc         | "29.97 fps, non-drop"   | 30        | 1001           | 0
  thirty       | "30 fps"                | 30        | 1000           | 0
}

pub Rate is Json

// A time that was written by the clock may lie between two frames.
pub type Rounding = down | nearest | up

// Times on the clock are in microseconds.
pub const one_second = 1_000_000

pub fn Rate.frames_in(self, seconds: Int) -> Int { seconds * @base }

// The frame boundary next to a time on the clock.
pub fn Rate.frame_at(self, microseconds: Int, rounding: Rounding) -> Int {
  spec error = result * @period_ms * 1000 - microseconds * @base
  claim error.abs() < @period_ms * 1000
  claim if rounding is :down { error <= 0 }
  claim if rounding is :up { error >= 0 }
  claim if rounding is :nearest { 2 * error.abs() <= @period_ms * 1000 }

  period = @period_ms * 1000
  slack = match rounding {
    :down => 0
    :nearest => period / 2
    :up => period - 1
  }

  (microseconds * @base + slack).floor_div(period)
}

// The same moment at another rate.
pub fn Rate.convert(self, frame: Int, to: Rate, rounding: Rounding) -> Int {
  require frame >= 0
  spec error = result * to.period_ms * @base - frame * @period_ms * to.base
  claim error.abs() < to.period_ms * @base
  claim if rounding is :down { error <= 0 }
  claim if rounding is :up { error >= 0 }
  claim if rounding is :nearest { 2 * error.abs() <= to.period_ms * @base }

  (above, below) = (frame * @period_ms * to.base, @base * to.period_ms)
  match rounding {
    :down => above / below
    :nearest => (above + below / 2) / below
    :up => above.ceil_div(below)
  }
}

// How long some frames last by the clock, to the nearest millisecond.
pub fn Rate.milliseconds(self, frames: Int) -> Int {
  claim if frames >= 0 { 2 * (result * @base - frames * @period_ms).abs() <= @base }

  (frames * @period_ms + @base / 2) / @base
}

// The whole second by the clock that's nearest to a frame's start, or the earlier one at halfway.
// It can't be had from the milliseconds, which make 300.5002 look like halfway.
pub fn Rate.nearest_second(self, frame: Int) -> Int {
  claim -500 * @base <= result * 1000 * @base - frame * @period_ms < 500 * @base

  (frame * @period_ms + 500 * @base - 1).floor_div(1000 * @base)
}

// The middle of a frame, in seconds by the clock.
pub fn Rate.middle_of(self, frame: Int) -> F64 {
  F64(@milliseconds(frame) + @milliseconds(frame + 1)) / 2000.0
}

// How many timecode labels come before a frame's own, including those that are skipped.
fn Rate.labels_before(self, frame: Int) -> Int {
  if @dropped == 0 { return frame }
  (tens, rest) = (frame / 17_982, frame % 17_982)  // Ten minutes have 17,982 frames.
  frame + 18 * tens + 2 * (max(rest - 2, 0) / 1798)
}

// The frame that has a label, or none if that's one that's skipped.
pub fn Rate.frame_labeled(self, label: Int) -> Int? {
  (minutes, rest) = (label / (60 * @base), label % (60 * @base))
  if minutes % 10 != 0 and rest < @dropped { return none }
  label - @dropped * (minutes - minutes / 10)
}

// No two frames share a timecode, and reading one gives back its frame.
pub proof fn labels_read_back(rate: Rate, frame: Size) {
  claim rate.frame_labeled(rate.labels_before(frame)) == some(frame)
}

// A frame's timecode, as its seconds and its frames. These compare in order, whatever their rates.
pub fn Rate.timecode_parts(self, frame: Int) -> (Int, Int) {
  label = @labels_before(frame)
  (label / @base, label % @base)
}

pub proof fn timecodes_go_up(rate: Rate, frame: Int, other: Int) {
  require frame >= 0 and other >= 0
  claim (frame < other) == (rate.timecode_parts(frame) < rate.timecode_parts(other))
}

// The frame with a timecode, or the first one after it if this rate lacks that timecode.
pub fn Rate.first_frame_from(self, seconds: Int, frames: Int = 0) -> Int {
  require seconds >= 0 and frames >= 0
  claim result >= 0 and @timecode_parts(result) >= (seconds, frames)
  claim result == 0 or @timecode_parts(result - 1) < (seconds, frames)

  label = seconds * @base + min(frames, @base)
  @frame_labeled(label)
    else @frame_labeled(label - label % @base + @dropped)
    else panic("only a second's first labels are skipped")
}

// The frame with the same timecode at another rate. If that rate lacks it, :down gives the last
// one before it, and any other rounding the first one after it.
pub fn Rate.convert_timecode(self, frame: Int, to: Rate, rounding: Rounding) -> Int {
  (seconds, frames) = @timecode_parts(frame)
  if rounding is :down { return to.first_frame_from(seconds, frames: frames + 1) - 1 }
  to.first_frame_from(seconds, frames: frames)
}

// Writes a position as 00:12:34:05, or as 00:12:34;05 in drop-frame.
pub fn Rate.timecode(self, frame: Int) -> Text {
  (seconds, frames) = @timecode_parts(frame)
  parts = [seconds / 3600, seconds / 60 % 60, seconds % 60].map(part => part.zero_pad(2))
  mark = if @dropped > 0 { ";" } else { ":" }
  "{parts.join(":")}{mark}{frames.zero_pad(2)}"
}

// Writes a length in whole seconds of timecode, as 7:05.
pub fn Rate.duration(self, frames: Int) -> Text { minutes_and_seconds(frames / @base) }

pub fn minutes_and_seconds(seconds: Int) -> Text { "{seconds / 60}:{(seconds % 60).zero_pad(2)}" }

// Writes 1:07:05, or 7:05 in the first hour.
pub fn with_hours(seconds: Int) -> Text {
  if seconds < 3600 { return minutes_and_seconds(seconds) }
  "{seconds / 3600}:{minutes_and_seconds(seconds % 3600).pad_start(5, fill: '0')}"
}
