// Works out what each line of a dialogue or music list is for.
import ./reading_times { read_list_time }
import ./timebase { Timebase }
import ./tokens {
  has_digit, has_two_times, is_blank, is_clock_time, is_comment, is_cue_setting, is_time,
  is_whole_number, starts_with_digit, timing_words, without_dashes, words_of,
}

const header_words: List<Text> = ["WEBVTT", "NOTE", "STYLE", "REGION"]
const quote_marks: List<Text> = ["\"", "'", "“", "‘"]
const punctuation = ascii_set(",.!?")

// What the lines since the last blank one have been part of.
type Block = list | header | cue

// What a line is for. A doubtful one could be a row, or could hide one. If it isn't in a subtitle,
// it's in a header or a name. `other` covers the rest of those, comments, and subtitles' numbers.
pub type Role = times | words | doubtful_words | doubtful_aside | other

// Only WebVTT has names for its subtitles, and notes that run on. In any other list, what looks
// like one of those is more likely to be a mistyped row.
pub fn roles_of(lines: [Text], timebase: Timebase) -> List<Role> {
  claim result.size == lines.size

  // Whatever is around it, a line that starts with two times isn't passed over.
  claim every i, line in lines {
    if starts_as_row(line, timebase) { result[i] is :times | :doubtful_words | :doubtful_aside }
  }

  // In a list that has no subtitles, only blank lines and comments are.
  claim if is_plain(lines) {
    every i, line in lines { result[i] is :times or is_aside(line) }
  }

  // Nothing in a subtitle is read as a row, but a row after a blank line is.
  claim every i in 0..lines.size { not is_in_subtitle(lines, i) or result[i] is not :times }
  claim every i in 1..lines.size {
    if is_gap(lines, i - 1) and starts_as_row(lines[i], timebase) { result[i] is :times }
  }

  // A line can't be accepted as words unless it follows on from a subtitle's times.
  claim every i in 0..lines.size {
    result[i] is not :doubtful_words or is_subtitle_open(lines, i)
  }

  is_webvtt = has_webvtt_header(lines)
  var roles = List<Role>(), block = Block.list
  for index, line in lines {
    invariant every i in 0..index {
      if starts_as_row(lines[i], timebase) {
        roles[i] is :times | :doubtful_words | :doubtful_aside
      }
    }

    invariant if is_plain(lines) {
      block is :list and every i in 0..index { roles[i] is :times or is_aside(lines[i]) }
    }

    invariant (block is :cue) == is_subtitle_open(lines, index)
    invariant every i in 0..index { not is_in_subtitle(lines, i) or roles[i] is not :times }
    invariant every i in 0..index {
      roles[i] is not :doubtful_words or is_subtitle_open(lines, i)
    }

    invariant if index > 0 and is_gap(lines, index - 1) { block is :list }
    invariant every i in 1..index {
      if is_gap(lines, i - 1) and starts_as_row(lines[i], timebase) { roles[i] is :times }
    }

    is_before_cue = lines.get(index + 1)?.contains("-->") else false
    may_name_cue = is_before_cue and (is_whole_number(line) or (is_webvtt and block is :list))
    role = role_of(line, block, may_name_cue, timebase)
    roles.push(role)
    if is_blank(line) {
      // YouTube puts a line of one space between a subtitle's times and its words.
      is_padding = is_webvtt and not line.is_empty() and index > 0 and opens_cue(lines[index - 1])
      if not is_padding { block = :list }
    } else if role is :times {
      block = if opens_cue(line) { :cue } else { :list }
    } else if is_webvtt and block is :list and is_header(line) {
      block = :header
    }
  }

  roles
}

pub fn has_webvtt_header(lines: [Text]) -> Bool { lines.any(line => line.cut(' ').0 == "WEBVTT") }

// The frames that a line's first two words name, rounded outward. Only the claims use this.
pub fn stated_times(line: Str, timebase: Timebase) -> (Int, Int)? {
  [start, end, ..] = timing_words(line) else return none
  (try read_list_time(start, timebase, :down), try read_list_time(end, timebase, :up))
}

// A line starts with two times. A countdown such as "3, 2, 1" is let off, as no time lies in it.
pub spec fn starts_as_row(line: Str, timebase: Timebase) -> Bool {
  stated_times(line, timebase) is some((start, end)) and (start < end or not is_count(line))
}

// A subtitle runs from its times to a blank line, or to the next line with an arrow.
spec fn is_in_subtitle(lines: [Text], index: Int) -> Bool {
  is_subtitle_open(lines, index) and not is_gap(lines, index) and not lines[index].contains("-->")
}

// Whether the first `count` lines end in the middle of a subtitle.
spec fn is_subtitle_open(lines: [Text], count: Int) -> Bool {
  if not 0 < count <= lines.size { return false }
  if is_gap(lines, count - 1) { return false }
  last = lines[count - 1]
  if last.contains("-->") { opens_cue(last) } else { is_subtitle_open(lines, count - 1) }
}

// Any blank line ends a subtitle, except a line of spaces directly under the times in WebVTT.
spec fn is_gap(lines: [Text], index: Int) -> Bool {
  is_webvtt = any line in lines { line.cut(' ').0 == "WEBVTT" }
  is_under_times = index > 0 and opens_cue(lines[index - 1])
  is_blank(lines[index]) and (lines[index].is_empty() or not is_webvtt or not is_under_times)
}

pub spec fn is_plain(lines: [Text]) -> Bool {
  every line in lines { not line.contains("-->") and line.cut(' ').0 != "WEBVTT" }
}

pub spec fn is_aside(line: Str) -> Bool { is_blank(line) or is_comment(line) or is_header(line) }

// When in doubt a line is taken for times, so that it's either read or reported. In a subtitle,
// where it may well be words, it's only reported.
fn role_of(line: Str, block: Block, may_name_cue: Bool, timebase: Timebase) -> Role {
  claim if starts_as_row(line, timebase) { result is :times | :doubtful_words | :doubtful_aside }
  claim if block is :list and not may_name_cue { result is :times or is_aside(line) }
  claim if block is :cue { (result is :times) == line.contains("-->") }
  claim if result is :doubtful_words { block is :cue }

  if line.contains("-->") { return :times }
  if block is :cue {
    if may_hold_row(line, timebase) { return :doubtful_words }
    return if is_blank(line) or may_name_cue { :other } else { :words }
  }

  if is_clock_time(line.cut(' ').0) or looks_like_row(line, timebase) { return :times }
  if is_blank(line) or is_comment(line) { return :other }
  if is_header(line) and not line.starts_with("WEBVTT") { return :other }
  if block is :list and not may_name_cue and not is_header(line) { return :times }
  if has_two_times(line) { :doubtful_aside } else { :other }
}

// Whether a line of a subtitle could be a row, or could hide one.
fn may_hold_row(line: Str, timebase: Timebase) -> Bool {
  (first, _) = line.cut(' ')
  (starts_with_digit(first) and first.count(":") >= 2)
    or (looks_like_row(line, timebase) and not is_countdown(line, timebase))
    or has_two_times(line)
}

// Whether a line starts with two times, one of which may be mistyped.
fn looks_like_row(line: Str, timebase: Timebase) -> Bool {
  claim if stated_times(line, timebase) is not none { result }

  words = timing_words(line)
  if words.size >= 2 and is_time(words[0], timebase) and is_time(words[1], timebase) { return true }
  if quote_marks.any(mark => line.starts_with(mark)) { return false }
  [first, second, ..] = without_dashes(words) else return false
  has_digit(first) and has_digit(second) and (is_time(first, timebase) or is_time(second, timebase))
}

// A count that goes up could be a start, an end and some words, but "3, 2, 1, go!" couldn't.
fn is_countdown(line: Str, timebase: Timebase) -> Bool {
  [first, second, ..] = timing_words(line) else return false
  is_count(line)
    and (read_list_time(second, timebase, :up) else 0)
      <= (read_list_time(first, timebase, :down) else 0)
}

// Whether a line starts with three numbers in even steps.
fn is_count(line: Str) -> Bool {
  numbers = words_of(line).map(word => word.trim_end_chars(punctuation).to_int())
  [some(a), some(b), some(c), ..] = numbers else return false
  i128(b) - a == i128(c) - b
}

// Whether a subtitle's words are to follow. If they're beside the times, it's a row of a list.
fn opens_cue(line: Str) -> Bool {
  words = timing_words(line)
  line.contains("-->") and words[min(words.size, 2)..].all(word => is_cue_setting(word))
}

fn is_header(line: Str) -> Bool { header_words.has(line.cut(' ').0) }
