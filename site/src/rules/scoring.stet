// Says how natural a pause is, out of 100, and finds the pauses that are worth considering.
import ./blocked { Blocked }
import ./episode { Episode }

pub const cut_points = 30
pub const points_before = 25
pub const points_after = 20

// More quiet than this doesn't make a pause any better.
const seconds_before = 6
const seconds_after = 4

// A cue that ended this recently still sounds like the end of an act.
const seconds_of_afterglow = 3

pub table Music | points: Int | label: Str {
  just_ended    | 25          | "Music just ended"
  silent        | 15          | "No music"
  playing       | 0           | "Interrupts music"
}

// What's going on around a frame. The quiet is the number of frames to the nearest speech, or to
// the episode's edge.
pub data Score {
  is_on_cut: Bool,
  quiet_before: Int,
  quiet_after: Int,
  music: Music,
  for_before: Int,
  for_after: Int,
}

pub fn Score.for_cut(self) -> Int {
  if @is_on_cut { cut_points } else { 0 }
}

pub fn Score.total(self) -> Int { @for_cut() + @for_before + @for_after + @music.points }

pub fn score(episode: Episode, frame: Int) -> Score {
  require 0 <= frame <= episode.length
  claim 0 <= result.total() <= 100

  var quiet_before = frame, quiet_after = episode.length - frame
  for line in episode.lines {
    if line.start < frame { quiet_before = min(quiet_before, max(frame - line.end, 0)) }
    if line.end > frame { quiet_after = min(quiet_after, max(line.start - frame, 0)) }
  }

  Score {
    is_on_cut: episode.cuts.has(frame),
    quiet_before,
    quiet_after,
    music: music_at(episode, frame),
    for_before: share(points_before, quiet_before, episode.rate.frames_in(seconds_before)),
    for_after: share(points_after, quiet_after, episode.rate.frames_in(seconds_after)),
  }
}

fn share(points: Int, quiet: Int, enough: Int) -> Int { points * min(quiet, enough) / enough }

fn music_at(episode: Episode, frame: Int) -> Music {
  afterglow = episode.rate.frames_in(seconds_of_afterglow)
  if episode.music.any(cue => cue.is_split_at(frame)) { return :playing }
  if episode.music.any(cue => cue.end <= frame <= cue.end + afterglow) { return :just_ended }
  :silent
}

// A possible break.
pub data Pause { key frame: Int, points: Int }

// Every shot change that can take a break, in order. A quiet second or more with no shot change
// gives a pause as well, so that an episode with long takes or no shot list still has some.
pub fn pauses(episode: Episode, blocked: Blocked) -> List<Pause> {
  var frames = List<Int>(), start = 0
  for stretch in blocked.stretches {
    frames.append(frames_between(episode, start, min(stretch.start, episode.length)))
    start = stretch.end
  }

  frames.append(frames_between(episode, start, episode.length))
  frames.map(frame => Pause { frame, points: score(episode, frame).total() })
}

fn frames_between(episode: Episode, start: Int, end: Int) -> List<Int> {
  cuts = episode.cuts.filter(cut => start <= cut <= end)
  if not cuts.is_empty() or end - start < episode.rate.frames_in(1) { return cuts }
  count = (end - start).ceil_div(episode.rate.frames_in(15))
  List.filled_by(count, i => start + (end - start) * (2 * i + 1) / (2 * count))
}
