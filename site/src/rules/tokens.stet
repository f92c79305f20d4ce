// Takes a pasted list apart into lines and words, and says what a word looks like.
import ./reading_times { read_list_time }
import ./timebase { Timebase }

const dashes: List<Text> = ["-->", "->", "-", "–", "to"]

// These place a subtitle on the screen. The last four are SubRip's, and the rest WebVTT's.
const cue_settings: List<Text> = [
  "align:", "line:", "position:", "region:", "size:", "vertical:", "X1:", "X2:", "Y1:", "Y2:",
]

// Any of these may stand between or around the two times of a row.
const separators: List<Text> = ["->", "-", "–", "—", ",", "|", "/", "(", ")", "[", "]"]

const double_quotes: List<Text> = ["\"", "“", "”"]
const stops = ascii_set(".:;!?")

// Word processors end lines with some of these.
const line_ends: List<Text> = ["\r\n", "\r", "\u{b}", "\u{c}", "\u{85}", "\u{2028}", "\u{2029}"]

pub fn with_plain_line_ends(text: Str) -> Text {
  var plain = Text(text)
  for end in line_ends { plain = plain.replace(end, "\n") }
  plain
}

// Each line is trimmed, but one of only spaces keeps one, since in WebVTT it isn't an empty line.
pub fn lines_of(text: Str) -> List<Text> {
  plain =
    with_plain_line_ends(text).replace("\u{feff}", "").replace("\t", " ").replace("\u{a0}", " ")
  plain.lines()
    .map(line => Text(if line.trim().is_empty() { line.first_bytes(1) } else { line.trim() }))
}

pub fn is_blank(line: Str) -> Bool { line.is_empty() or line == " " }

pub fn words_of(line: Str) -> List<Text> { line.words().list().map(word => Text(word)) }

// A line's words, without the dash between its two times.
pub fn timing_words(line: Str) -> List<Text> {
  var words = words_of(line.replace("-->", " --> "))
  if words.size > 1 and dashes.has(words[1]) { _ = words.remove(1) }
  for i in 0..min(words.size, 2) {
    if words[i].ends_with(",") { words[i].truncate(words[i].size - 1) }
  }

  words
}

pub fn without_dashes(words: [Text]) -> List<Text> { words.filter(word => not dashes.has(word)) }

// "#12" numbers a row, and isn't a comment.
pub fn is_comment(line: Str) -> Bool { line.starts_with("#") and not starts_with_digit(line[1..]) }

pub fn is_cue_setting(word: Str) -> Bool { cue_settings.any(name => word.starts_with(name)) }

pub fn is_time(word: Str, timebase: Timebase) -> Bool {
  read_list_time(word, timebase, :down) is not none
}

// Whether a word begins as 2:28 does, even if the rest is mistyped.
pub fn is_clock_time(word: Str) -> Bool { starts_with_digit(word) and word.has(':') }

// Whether a word has something like 2:28 anywhere in it, as it may in brackets.
pub fn has_clock_time(word: Str) -> Bool {
  for i in 1..word.size - 2 {
    is_between_digits = word[i - 1].is_digit() and word[i + 1].is_digit() and word[i + 2].is_digit()
    if word[i] == ':' and is_between_digits { return true }
  }

  false
}

// Whether some words have two times side by side, outside double quotes. The first may have run
// into the word before it. Whole numbers don't count, since "9 to 5" is more often just words.
pub fn has_two_times(text: Str) -> Bool {
  if not has_digit(text) { return false }
  var plain = without_quotations(text)
  for separator in separators { plain = plain.replace(separator, " ") }
  words = without_dashes(words_of(plain)).filter(word => not is_whole_number(word))
  for i in 1..words.size {
    second = words[i].trim_end_chars(stops)
    if ends_in_time(words[i - 1]) and starts_with_digit(second) and ends_in_time(second) {
      return true
    }
  }

  false
}

// Whether a word ends as 2:28 or 148.0 does.
fn ends_in_time(word: Str) -> Bool {
  (whole, fraction) = word.cut_last('.')
  ends_with_digit(word)
    and (has_clock_time(word) or (ends_with_digit(whole) and is_whole_number(fraction else "")))
}

// Empties each pair of double quotes.
pub fn without_quotations(text: Str) -> Text {
  pieces = text.replace("“", "\"").replace("”", "\"").split('"').list()
  var rest = ""
  for i, piece in pieces {
    rest.add(if i % 2 == 0 or i == pieces.size - 1 { piece } else { "\"\"" })
  }

  rest
}

// Puts a whole line in double quotes. Its own are doubled, so that none of it is left outside.
pub fn quoted(line: Str) -> Text {
  var inside = Text(line)
  for mark in double_quotes { inside = inside.replace(mark, mark.repeat(2)) }
  "\"{inside}\""
}

// Makes the quotes inside a `quoted` line single again. Any other line is left as it is.
pub fn with_quotes_undoubled(line: Str) -> Text {
  var inside = Text(line.strip_prefix("\"")?.strip_suffix("\"") else return line)
  for mark in double_quotes { inside = inside.replace(mark.repeat(2), mark) }
  if quoted(inside) == line { "\"{inside}\"" } else { line }
}

pub fn is_whole_number(word: Str) -> Bool { word.parse_digits(10) is not none }

pub fn has_digit(word: Str) -> Bool { word.bytes.any(byte => byte.is_digit()) }

pub fn starts_with_digit(word: Str) -> Bool { word.get(0)?.is_digit() else false }

fn ends_with_digit(word: Str) -> Bool { word.bytes.last()?.is_digit() else false }
