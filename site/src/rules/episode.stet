import json { Json }
import ./edl { is_edl, stated_dissolve }
import ./notation { parse_typed_timecode }
import ./pasted { Reading }
import ./reading_times { BadStart, read_typed_length, read_typed_start }
import ./roles { starts_as_row, stated_times }
import ./shots { Shots, from_edl, is_covered }
import ./span { Span }
import ./timebase { StartSecond, Timebase, day_seconds }
import ./timecode { Rate }
import ./tokens { lines_of }

// The three lists that an episode is pasted as.
pub table ListKind | title: Str     | noun: Str {
  shots            | "Shot changes" | "shot change"
  dialogue         | "Dialogue"     | "spoken line"
  music            | "Music"        | "music cue"
}

// What a list's times count from.
pub table Origin | label: Str {
  first_frame    | "the first frame"
  master         | "the master's timecode"
}

pub Origin is Json

pub data Origins {
  shots: Origin = :first_frame,
  dialogue: Origin = :first_frame,
  music: Origin = :first_frame,
}

pub Origins is Json

// What the editor typed and pasted. It's kept as text, so that she can correct it, and so that it
// can be read afresh at another frame rate.
pub data Sources {
  title: Text = "",
  rate: Rate = :ntsc_film,
  length: Text = "",
  start: Text = "",
  shots: Text = "",
  dialogue: Text = "",
  music: Text = "",
  origins: Origins = Origins {},
}

pub Sources is Json

// The next episode is likely to come as this one did. An EDL counts as a choice of the master's
// timecode, since that's what the editor was shown.
pub fn Sources.for_next_episode(self) -> Sources {
  origins = if is_edl(@shots) { Origins { ..@origins, shots: :master } } else { @origins }
  Sources { rate: @rate, start: @start, origins }
}

// The same in frames. Each list is in order of time.
pub data Episode {
  rate: Rate,
  start: StartSecond,
  length: Int,
  cuts: List<Int>,
  dissolves: List<Span>,
  lines: List<Span>,
  music: List<Span>,
} where length > 0

pub fn Episode.master(self) -> Timebase { Timebase { rate: @rate, start: @start } }

pub const longest_hours = 4

// The length in frames, if it can be read and is within the limits.
pub fn Sources.read_length(self) -> Int? {
  // Given as a timecode, it has every frame that comes before that one, and no other.
  claim if result is some(length) and parse_typed_timecode(@length, @rate) is some(label) {
    @rate.timecode_parts(length - 1) < label <= @rate.timecode_parts(length)
  }

  frames = try read_typed_length(@length, @rate)
  if @rate.frames_in(1) <= frames <= @rate.frames_in(longest_hours * 3600) { frames } else { none }
}

// What's wrong with the start, if anything is.
pub fn Sources.start_fault(self) -> BadStart? {
  start = read_typed_start(@start, @rate) catch fault { return fault }
  midnight = Timebase { rate: @rate, start }.first_frame_from(day_seconds)
  if try @read_length() < midnight { none } else { :past_midnight }
}

// Until there's a start, the lists are checked as if it were blank.
pub fn Sources.master(self) -> Timebase {
  claim never panics
  claim result.rate == @rate and result.timecode_parts(0) == (result.start, 0)

  Timebase { rate: @rate, start: read_typed_start(@start, @rate) catch _ { 0 } }
}

pub fn Sources.timebase(self, origin: Origin) -> Timebase {
  match origin {
    :first_frame => Timebase { rate: @rate }
    :master => @master()
  }
}

// Until there's a length, the lists are still checked for every other mistake.
fn Sources.limit(self) -> Int { @read_length() else @rate.frames_in(longest_hours * 3600) }

pub fn Sources.read_shots(self) -> Shots {
  if is_edl(@shots) { return from_edl(@shots, @master(), @limit()) }
  reading = pasted.read_cuts(@shots, @timebase(@origins.shots), @limit())
  Shots { cuts: reading.found, mistakes: reading.mistakes }
}

pub fn Sources.read_dialogue(self) -> Reading<Span> {
  pasted.read_spans(@dialogue, @timebase(@origins.dialogue), @limit())
}

pub fn Sources.read_music(self) -> Reading<Span> {
  pasted.read_spans(@music, @timebase(@origins.music), @limit())
}

// There's no episode unless every line can be read.
pub fn Sources.read(self) -> Episode? {
  claim if result is some(episode) { episode.rate == @rate and episode.length == @read_length() }

  // Its first frame has the timecode that was given, and it ends before midnight.
  claim if result is some(episode) {
    episode.master() == @master()
      and episode.master().timecode_parts(0) == (episode.start, 0)
      and episode.master().timecode_parts(episode.length) < (day_seconds, 0)
  }

  // It has all the speech that was found, and no line of the dialogue was marked.
  claim if result is some(episode) and @read_dialogue() returns reading {
    reading.mistakes.is_empty() and episode.lines == reading.found
  }

  claim if result is some(episode) {
    counting = @timebase(@origins.dialogue)
    every line in lines_of(@dialogue) {
      if stated_times(line, counting) is some((start, end)) and starts_as_row(line, counting) {
        any span in episode.lines { span.start == start and span.end == min(end, episode.length) }
      }
    }
  }

  // It has every dissolve of an EDL.
  claim if result is some(episode) and is_edl(@shots) {
    every line in lines_of(@shots) {
      if stated_dissolve(line, @master()) is some((start, end)) {
        is_covered(start, end, episode.dissolves, episode.length)
      }
    }
  }

  length = try @read_length()
  if @start_fault() is not none { return none }
  (shots, dialogue, music) = (@read_shots(), @read_dialogue(), @read_music())
  if shots.mistakes.size + dialogue.mistakes.size + music.mistakes.size > 0 { return none }
  if shots.refusal is not none { return none }
  Episode {
    rate: @rate,
    start: @master().start,
    length,
    cuts: shots.cuts,
    dissolves: shots.dissolves,
    lines: dialogue.found,
    music: music.found,
  }
}

// Shots are numbered from 1.
pub fn Episode.shot_number(self, frame: Int) -> Int {
  @cuts.partition_point(cut => cut <= frame) + 1
}

pub fn Episode.shot(self, number: Int) -> Span {
  Span {
    start: if number == 1 { 0 } else { @cuts[number - 2] },
    end: @cuts.get(number - 1) else @length,
    label: "Shot {number}",
  }
}

test "an episode is read only when its length and all three lists are" {
  good = Sources { rate: :pal, length: "1:00", shots: "10", dialogue: "1 2 Hi", music: "3 4" }
  episode = good.read() else panic("it can be read")
  expect episode.length == 1500 and episode.cuts == [250]
  expect episode.lines[0].start == 25 and episode.music[0].start == 75
  expect [249, 250].map(frame => episode.shot_number(frame)) == [1, 2]
  expect episode.shot(1) == Span { start: 0, end: 250, label: "Shot 1" }
  expect episode.shot(2) == Span { start: 250, end: 1500, label: "Shot 2" }
  expect Sources { ..good, length: each("", "0", "4:00:01", "0:05") }.read() is none
  expect Sources { ..good, shots: "x" }.read() is none
  expect Sources { ..good, dialogue: "x" }.read() is none
  expect Sources { ..good, music: "x" }.read() is none
}

test "a length goes to the nearest frame, and can be from a second to four hours" {
  lengths = ["00:00:00:24", "1", "60.019", "60.021", "4:00:00", "04:00:00:01"]
  expect lengths.map(length => Sources { rate: :pal, length }.read_length() else -1)
    == [-1, 25, 1500, 1501, 360_000, -1]
}

test "an episode has to end before midnight" {
  late = Sources { rate: :pal, start: "23:50:00:00", length: "00:09:59:24" }
  expect late.read()?.start == 85_800
  expect Sources { ..late, length: "10:00" }.start_fault() == :past_midnight
  expect Sources { ..late, start: each("23:50:01:00", "soon") }.read() is none
}
