// Reads the lists that an editor pastes. A line that can't be read is always reported, since a
// spoken line that was skipped could have a break put through it.
import ./reading_times { read_list_time }
import ./roles { has_webvtt_header, is_aside, is_plain, roles_of, starts_as_row, stated_times }
import ./span { Span }
import ./timebase { Timebase }
import ./tokens {
  has_clock_time, has_digit, has_two_times, is_blank, is_clock_time, is_comment, is_cue_setting,
  is_time, is_whole_number, lines_of, quoted, starts_with_digit, timing_words, with_plain_line_ends,
  with_quotes_undoubled, without_dashes, without_quotations, words_of,
}

// `words` has the line's text if it's in a subtitle, where the editor may accept it as words.
pub data Mistake { line: Size, message: Text, words: Text? = none }

// What could be read from a list, and what couldn't.
pub data Reading<T> { found: List<T> = [], mistakes: List<Mistake> = [] }

pub data Unreadable { message: Text }

const times_or_words = "If these times are a row's, start it with them, after a blank line. If not, put them in double quotes."

// Reads one shot change from each line. They come back in order, with none repeated.
pub fn read_cuts(text: Str, timebase: Timebase, length: Int) -> Reading<Int> {
  spec all_lines = lines_of(text)

  // Each line gives the frame nearest to its time, or is marked. The episode's ends aren't cuts.
  claim every i, line in all_lines {
    is_marked(i, result.mistakes) or is_kept(line, result.found, timebase, length)
  }

  claim every cut in result.found { 0 < cut < length }
  claim every i in 1..result.found.size { result.found[i - 1] < result.found[i] }

  var mistakes = List<Mistake>(), cuts = List<Int>()
  lines = lines_of(text)
  for index, line in lines {
    invariant every cut in cuts { 0 < cut < length }
    invariant every i in 0..index {
      is_marked(i, mistakes) or is_kept(lines[i], cuts, timebase, length)
    }

    if is_blank(line) or is_comment(line) { continue }
    cut = read_cut(line, timebase, length) catch e {
      mistakes.push(Mistake { line: index + 1, message: e.message })
      continue
    }

    if 0 < cut < length { cuts.push(cut) }
  }

  cuts.sort()
  cuts.dedup()
  Reading { found: cuts, mistakes }
}

spec fn is_kept(line: Str, cuts: [Int], timebase: Timebase, length: Int) -> Bool {
  if is_blank(line) or is_comment(line) { return true }
  cut = read_list_time(line.cut(' ').0, timebase, :nearest) else return false
  cuts.has(cut) or cut == 0 or cut == length
}

fn read_cut(line: Str, timebase: Timebase, length: Int) -> Int {
  claim if succeeds {
    read_list_time(line.cut(' ').0, timebase, :nearest) == result and 0 <= result <= length
  }

  (first, rest) = line.cut(' ')
  cut = read_list_time(first, timebase, :nearest)
    else fail Unreadable { message: "This isn't a time at {timebase.rate.label}." }
  name = without_dashes(words_of(rest else ""))
  if name.any(word => has_clock_time(word)) or is_time(name.first() else "", timebase) {
    fail Unreadable { message: "Give each shot change a line of its own, with just one time." }
  }

  if is_whole_number(first) and name.any(word => has_digit(word)) { fail row_number(first) }

  // A time that's just before the start may be nearest to the first frame.
  if read_list_time(first, timebase, :down) is some(frame) and frame < 0 {
    fail before_the_start(timebase)
  }

  if cut > length {
    fail Unreadable { message: "This is after the episode ends." }
  }

  cut
}

// Reads SubRip or WebVTT subtitles, or a list with a start, an end and a label on each line.
pub fn read_spans(text: Str, timebase: Timebase, length: Int) -> Reading<Span> {
  spec all_lines = lines_of(text)

  // A line that starts with two times is never lost, unless it's a subtitle's "3, 2, 1".
  claim every i, line in all_lines {
    if starts_as_row(line, timebase) {
      is_marked(i, result.mistakes) or is_among(line, result.found, timebase, length)
    }
  }

  // Nor is any line of a plain list, however it's mistyped.
  claim if is_plain(all_lines) {
    every i, line in all_lines {
      is_marked(i, result.mistakes)
        or is_among(line, result.found, timebase, length)
        or is_aside(line)
    }
  }

  claim every i in 1..result.found.size { result.found[i - 1].start <= result.found[i].start }

  lines = lines_of(text)
  var found = List<Span>(), mistakes = List<Mistake>()
  line_roles = roles_of(lines, timebase)
  for index, role in line_roles {
    invariant every i in 0..index {
      if line_roles[i] is :times | :doubtful_words | :doubtful_aside {
        is_marked(i, mistakes) or is_among(lines[i], found, timebase, length)
      }
    }

    line = lines[index]
    match role {
      :other => {}
      :words => if edit found.last() is some(span) { span.label = with_caption(span.label, line) }
      :times => found.push(read_span(line, timebase, length)) catch e {
        mistakes.push(Mistake { line: index + 1, message: e.message })
      }
      :doubtful_words =>
        mistakes.push(Mistake { line: index + 1, message: times_or_words, words: line })
      :doubtful_aside => mistakes.push(Mistake { line: index + 1, message: times_or_words })
    }
  }

  if has_webvtt_header(lines) {
    found = found.map(span => Span { ..span, label: unescaped(span.label) })
  }

  Reading { found: found.sorted_by(span => span.start), mistakes }
}

// The same list, with quotes around each marked line of a subtitle that could be just words.
pub fn with_words_accepted(text: Str, timebase: Timebase) -> Text {
  var lines = with_plain_line_ends(text).split('\n').list().map(line => Text(line))
  for index, role in roles_of(lines_of(text), timebase) {
    if role is :doubtful_words { lines[index] = quoted(lines[index].trim()) }
  }

  lines.join("\n")
}

pub spec fn is_marked(index: Int, mistakes: [Mistake]) -> Bool {
  any mistake in mistakes { mistake.line == index + 1 }
}

spec fn is_among(line: Str, spans: [Span], timebase: Timebase, length: Int) -> Bool {
  (start, end) = stated_times(line, timebase) else return false
  any span in spans { span.start == start and span.end == min(end, length) }
}

// The times are rounded outward, so the span covers every frame that any of it is heard in.
fn read_span(line: Str, timebase: Timebase, length: Int) -> Span {
  claim if succeeds {
    stated_times(line, timebase) is some((start, end))
      and result.start == start
      and result.end == min(end, length)
  }

  words = timing_words(line)
  if words.size < 2 {
    fail Unreadable { message: "This needs a start time and an end time." }
  }

  (first, second, rest) = (words[0], words[1], words[2..])
  start = read_list_time(first, timebase, :down) else fail not_a_time(first, timebase)
  end = read_list_time(second, timebase, :up) else fail not_a_time(second, timebase)
  if has_more_times(rest) {
    fail Unreadable {
      message: "Give just a start and an end, with no row number. Put other times in double quotes.",
    }
  }

  if is_whole_number(first) and starts_with_digit(without_dashes(rest).first() else "") {
    fail row_number(first)
  }

  if end <= start {
    fail Unreadable { message: "This has to end after it starts." }
  }

  if start < 0 { fail before_the_start(timebase) }
  if start >= length {
    fail Unreadable { message: "This is after the episode ends." }
  }

  label = rest.filter(word => not is_cue_setting(word)).join(" ")
  Span { start, end: min(end, length), label }
}

// Whether the words after a row's two times begin with a third, or have another row run into them.
fn has_more_times(rest: [Text]) -> Bool {
  text = rest.join(" ")
  if rest.has("-->") or has_two_times(text) { return true }
  words = without_dashes(words_of(without_quotations(text)))
  for i, word in words {
    if is_clock_time(word) and (i == 0 or is_clock_time(words[i - 1])) { return true }
  }

  false
}

fn not_a_time(word: Str, timebase: Timebase) -> Unreadable {
  Unreadable { message: "“{word.first_bytes(40)}” isn't a time at {timebase.rate.label}." }
}

fn before_the_start(timebase: Timebase) -> Unreadable {
  Unreadable { message: "This is before the episode starts, at {timebase.timecode(0)}." }
}

fn row_number(word: Str) -> Unreadable {
  Unreadable {
    message: "If “{word}” numbers the row, take it out. If it's seconds, write {word}.0.",
  }
}

// Adds a line of a subtitle to the label so far, without tags such as <i>.
fn with_caption(label: Str, line: Str) -> Text {
  var caption = "{label} "
  for i, piece in with_quotes_undoubled(line).split('<').list() {
    caption.add(if i == 0 { piece } else { piece.cut('>').1 else "<{piece}" })
  }

  caption.trim()
}

// WebVTT's escapes. The ampersand's comes last, so that it can't begin another.
fn unescaped(label: Str) -> Text {
  label.replace("&lt;", "<").replace("&gt;", ">").replace("&nbsp;", "\u{a0}").replace("&amp;", "&")
}
