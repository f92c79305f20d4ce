// Reads the lists that an editor pastes. A line that can't be read is always reported, since a
// spoken line that was skipped could have a break put through it.
import ./span { Span }
import ./timecode { Rate }

pub data Mistake { line: Size, message: Text }

// What could be read from a list, and what couldn't.
pub data Reading<T> { found: List<T> = [], mistakes: List<Mistake> = [] }

type Unreadable { message: Text }

const dashes: List<Text> = ["-->", "->", "-", "–", "to"]
const header_words: List<Text> = ["WEBVTT", "NOTE", "STYLE", "REGION"]

const webvtt_settings: List<Text> = [
  "align:", "line:", "position:", "region:", "size:", "vertical:",
]

const cue_settings = webvtt_settings + ["X1:", "X2:", "Y1:", "Y2:"]
const quote_marks: List<Text> = ["\"", "'", "“", "‘"]
const punctuation = ascii_set(",.!?")

// Word processors end lines with some of these.
const line_ends: List<Text> = ["\r\n", "\r", "\u{b}", "\u{c}", "\u{85}", "\u{2028}", "\u{2029}"]

const times_or_words =
  "If these are times, put a blank line above. If they're the subtitle's words, put them in quotes."

// Reads one shot change from each line. They come back in order, with none repeated.
pub fn read_cuts(text: Str, rate: Rate, length: Int) -> Reading<Int> {
  var mistakes = List<Mistake>(), cuts = Set<Int>()
  for index, line in lines_of(text) {
    if is_empty_or_comment(line) { continue }
    cut = read_cut(line, rate, length) catch e {
      mistakes.push(Mistake { line: index + 1, message: e.message })
      continue
    }

    if 0 < cut < length { cuts.add(cut) }
  }

  var found = List<Int>()
  for cut in cuts { found.push(cut) }
  Reading { found: found.sorted(), mistakes }
}

fn read_cut(line: Str, rate: Rate, length: Int) -> Int {
  (first, rest) = line.cut(' ')
  cut = rate.read(first, :nearest)
    else fail Unreadable { message: "This isn't a time at {rate.label}." }
  name = without_dashes(words_of(rest else ""))
  if name.any(word => has_clock_time(word)) or is_time(name.first() else "", rate) {
    fail Unreadable { message: "Give each shot change a line of its own, with just one time." }
  }

  if is_whole_number(first) and name.any(word => has_digit(word)) { fail row_number(first) }

  if cut > length {
    fail Unreadable { message: "This is after the episode ends." }
  }

  cut
}

// Reads SubRip or WebVTT subtitles, or a list with a start, an end and a label on each line.
pub fn read_spans(text: Str, rate: Rate, length: Int) -> Reading<Span> {
  lines = lines_of(text)
  roles = roles_of(lines, rate)
  var found = List<Span>(), mistakes = List<Mistake>()
  for index, line in lines {
    match roles[index] {
      :other => {}
      :words => if edit found.last() is some(span) { span.label = with_caption(span.label, line) }
      :times => found.push(read_span(line, rate, length)) catch e {
        mistakes.push(Mistake { line: index + 1, message: e.message })
      }
      :doubtful => mistakes.push(Mistake { line: index + 1, message: times_or_words })
    }
  }

  Reading { found: found.sorted_by(span => span.start), mistakes }
}

// What the lines since the last blank one have been part of.
type Block = list | header | cue

// What a line is for. A doubtful one could be times or a subtitle's words. `other` covers headers,
// comments, and the numbers and names of subtitles.
type Role = times | words | doubtful | other

// Only WebVTT has names for its subtitles, and notes that run on. In any other list, what looks
// like one of those is more likely to be a mistyped row.
fn roles_of(lines: [Text], rate: Rate) -> List<Role> {
  is_webvtt = lines.any(line => line.cut(' ').0 == "WEBVTT")
  var roles = List<Role>(), block = Block.list
  for index, line in lines {
    is_before_cue = lines.get(index + 1)?.contains("-->") else false
    may_name_cue = is_before_cue and (is_whole_number(line) or (is_webvtt and block is :list))
    role = role_of(line, block, may_name_cue, rate)
    roles.push(role)
    if line.is_empty() {
      block = :list
    } else if role is :times {
      block = if opens_cue(line) { :cue } else { :list }
    } else if is_webvtt and block is :list and is_header(line) {
      block = :header
    }
  }

  roles
}

// When in doubt a line is taken for times, so that it's either read or reported.
fn role_of(line: Str, block: Block, may_name_cue: Bool, rate: Rate) -> Role {
  if has_timing(line) { return :times }
  has_clock_start = is_clock_time(line.cut(' ').0)
  if looks_like_row(line, rate) {
    if block is not :cue or has_clock_start { return :times }
    if not is_count(line) { return :doubtful }
  }

  if line.is_empty() { return :other }
  match block {
    :cue => if may_name_cue { :other } else { :words }
    _ if has_clock_start => :times
    :header => :other
    :list => if may_name_cue or is_comment(line) or is_header(line) { :other } else { :times }
  }
}

// The times are rounded outward, so the span covers every frame that any of it is heard in.
fn read_span(line: Str, rate: Rate, length: Int) -> Span {
  words = timing_words(line)
  if words.size < 2 {
    fail Unreadable { message: "This needs a start time and an end time." }
  }

  (first, second, rest) = (words[0], words[1], words[2..])
  start = rate.read(first, :down) else fail not_a_time(first, rate)
  end = rate.read(second, :up) else fail not_a_time(second, rate)
  if has_more_times(rest) {
    fail Unreadable {
      message: "Give just a start and an end, with no row number. Put any other time in quotes.",
    }
  }

  if is_whole_number(first) and starts_with_digit(without_dashes(rest).first() else "") {
    fail row_number(first)
  }

  if end <= start {
    fail Unreadable { message: "This has to end after it starts." }
  }

  if start >= length {
    fail Unreadable { message: "This is after the episode ends." }
  }

  label = rest.filter(word => not is_cue_setting(word)).join(" ")
  Span { start, end: min(end, length), label }
}

// Whether the words after a row's two times begin with a third, or have another row run into them.
fn has_more_times(rest: [Text]) -> Bool {
  if rest.has("-->") { return true }
  words = without_dashes(rest)
  for i, word in words {
    if is_clock_time(word) and (i == 0 or is_clock_time(words[i - 1])) { return true }
  }

  false
}

fn not_a_time(word: Str, rate: Rate) -> Unreadable {
  Unreadable { message: "“{word.first_bytes(40)}” isn't a time at {rate.label}." }
}

fn row_number(word: Str) -> Unreadable {
  Unreadable {
    message: "If “{word}” numbers the row, take it out. If it's seconds, write {word}.0.",
  }
}

// Whether a line has to be a start and an end, even among the words of a subtitle.
fn has_timing(line: Str) -> Bool {
  (first, _) = line.cut(' ')
  is_long_time = first.bytes.count(byte => byte == ':') >= 2 and first[0].is_digit()
  is_long_time or line.contains("-->")
}

// Whether a line starts with two times, one of which may be mistyped.
fn looks_like_row(line: Str, rate: Rate) -> Bool {
  if quote_marks.any(mark => line.starts_with(mark)) { return false }
  [first, second, ..] = without_dashes(timing_words(line)) else return false
  is_time(first, rate) and has_digit(second) or has_digit(first) and is_time(second, rate)
}

// Whether a line counts in even steps, as "3, 2, 1, go!" does.
fn is_count(line: Str) -> Bool {
  numbers = words_of(line).map(word => word.trim_end_chars(punctuation).to_int())
  [some(a), some(b), some(c), ..] = numbers else return false
  i128(b) - a == i128(c) - b
}

// Whether a subtitle's words are to follow. If they're beside the times, it's a row of a list.
fn opens_cue(line: Str) -> Bool {
  words = timing_words(line)
  line.contains("-->") and words[min(words.size, 2)..].all(word => is_cue_setting(word))
}

fn is_cue_setting(word: Str) -> Bool { cue_settings.any(name => word.starts_with(name)) }

// A line's words, without the dash between its two times.
fn timing_words(line: Str) -> List<Text> {
  var words = words_of(line.replace("-->", " --> "))
  if words.size > 1 and dashes.has(words[1]) { _ = words.remove(1) }
  for i in 0..min(words.size, 2) { words[i] = words[i].strip_suffix(",") else words[i] }
  words
}

fn is_header(line: Str) -> Bool { header_words.has(line.cut(' ').0) }

fn is_empty_or_comment(line: Str) -> Bool { line.is_empty() or is_comment(line) }

// "#12" numbers a row, and isn't a comment.
fn is_comment(line: Str) -> Bool { line.starts_with("#") and not starts_with_digit(line[1..]) }

fn is_time(word: Str, rate: Rate) -> Bool { rate.read(word, :down) is not none }

// Whether a word begins as 2:28 does, even if the rest is mistyped.
fn is_clock_time(word: Str) -> Bool { starts_with_digit(word) and word.has(':') }

// Whether a word has something like 2:28 anywhere in it, as it may in brackets.
fn has_clock_time(word: Str) -> Bool {
  for i in 1..word.size - 2 {
    is_between_digits = word[i - 1].is_digit() and word[i + 1].is_digit() and word[i + 2].is_digit()
    if word[i] == ':' and is_between_digits { return true }
  }

  false
}

fn is_whole_number(word: Str) -> Bool { word.parse_digits(10) is not none }

fn has_digit(word: Str) -> Bool { word.bytes.any(byte => byte.is_digit()) }

fn starts_with_digit(word: Str) -> Bool { word.get(0)?.is_digit() else false }

// Adds a line of a subtitle to the label so far, without tags such as <i>.
fn with_caption(label: Str, line: Str) -> Text {
  var caption = "{label} "
  for i, piece in line.split('<').list() {
    caption.add(if i == 0 { piece } else { piece.cut('>').1 else "<{piece}" })
  }

  caption.trim()
}

fn words_of(line: Str) -> List<Text> { line.words().list().map(word => Text(word)) }

fn without_dashes(words: [Text]) -> List<Text> { words.filter(word => not dashes.has(word)) }

fn lines_of(text: Str) -> List<Text> {
  var plain = text.replace("\u{feff}", "").replace("\t", " ").replace("\u{a0}", " ")
  for end in line_ends { plain = plain.replace(end, "\n") }
  plain.lines().map(line => Text(line.trim()))
}
