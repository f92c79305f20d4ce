// Writes whole lists in every form that's accepted, and checks what the reader makes of them.
import ./pasted { read_spans, with_words_accepted }
import ./slow_clock { first_frame_of, frames_heard, timecode_of }
import ./timebase { Timebase }
import ./timecode { Rate }

const length = 1_000_000

// A list's start leaves room in the day for all of its lines.
type Counting = Timebase where it.start < 19 * 3600

type Notation = seconds | minutes | subrip | webvtt | timecode
type Form = row(Separator) | subtitle(is_numbered: Bool)
type Aside = nothing | blank | comment | note

table Separator | text: Str {
  space         | " "
  tab           | "\t"
  comma         | ", "
  dash          | " - "
  long_dash     | " – "
  word          | " to "
  arrow         | " --> "
}

type Milliseconds = Int where 0 <= it < 4 * 3_600_000

// One spoken line, how it's written, and what comes before it.
data Entry { start: Milliseconds, size: u16, notation: Notation, form: Form, aside: Aside }

type Entries = List<Entry> where 1 <= it.size <= 8

fn Entry.frames(self, rate: Rate) -> (Int, Int) { frames_heard(@start, @start + @size + 1, rate) }

fn Entry.times(self, counting: Counting) -> (Text, Text) {
  rate = counting.rate
  (start, end) = @frames(rate)
  if @notation is :timecode {
    offset = first_frame_of(counting.start, rate)
    return (timecode_of(offset + start, rate), timecode_of(offset + end, rate))
  }

  from = counting.start * 1000 + @start
  (clock(from, @notation), clock(from + @size + 1, @notation))
}

fn clock(ms: Int, notation: Notation) -> Text {
  (s, fraction) = ((ms / 1000 % 60).zero_pad(2), (ms % 1000).zero_pad(3))
  hours_and_minutes = "{(ms / 3_600_000).zero_pad(2)}:{(ms / 60_000 % 60).zero_pad(2)}"
  match notation {
    :seconds => "{ms / 1000}.{fraction}"
    :minutes => "{ms / 60_000}:{s}.{fraction}"
    :subrip => "{hours_and_minutes}:{s},{fraction}"
    else => "{hours_and_minutes}:{s}.{fraction}"
  }
}

// A list's lines, and which of them has each entry's times.
data Written { lines: List<Text> = [], places: List<Size> = [] }

fn write(entries: [Entry], counting: Counting, has_blank_lines: Bool) -> Written {
  var list = Written {}
  for i, entry in entries {
    match entry.aside {
      :nothing => {}
      :blank => list.lines.push("")
      :comment => list.lines.push("# Reel 2")
      :note => list.lines.push("NOTE from Ann")
    }

    if entry.form is :subtitle(true) { list.lines.push("{i + 1}") }
    list.places.push(list.lines.size)
    (start, end) = entry.times(counting)
    if entry.form is :row(separator) {
      list.lines.push("{start}{separator.text}{end} Line {i}")
    } else {
      list.lines.extend(["{start} --> {end}", "Line {i}"])
      if has_blank_lines { list.lines.push("") }
    }
  }

  list
}

test "a list in any mix of forms gives just the lines that were written" (
  counting: Counting,
  entries: Entries,
) {
  list = write(entries, counting, true)
  reading = read_spans((each([], [Text("WEBVTT"), ""]) + list.lines).join("\n"), counting, length)
  written = List.filled_by(entries.size, i => (entries[i].frames(counting.rate), "Line {i}"))
  expect reading.mistakes == []
  expect reading.found.map(span => ((span.start, span.end), span.label))
    == written.sorted_by(((frames, _)) => frames.0)
}

test "without its blank lines, each line of a list is still found or marked" (
  counting: Counting,
  entries: Entries,
) {
  list = write(entries, counting, false)
  reading = read_spans(list.lines.join("\n"), counting, length)
  for i, entry in entries {
    expect reading.found.any(span => (span.start, span.end) == entry.frames(counting.rate))
      or reading.mistakes.any(mistake => mistake.line == list.places[i] + 1)
  }
}

test "a letter in place of any digit of a time is marked" (
  counting: Counting,
  entries: Entries,
  pick: u8,
) {
  list = write(entries, counting, each(true, false))
  header = each("# Dialogue", "WEBVTT")
  place = list.places[Int(pick) % entries.size]
  line = list.lines[place]
  for at in 0..line.cut_text(" Line").0.size {
    if not line[at].is_digit() { continue }
    var lines = [Text(header)] + list.lines
    lines[place + 1] = "{line[..at]}O{line[at + 1..]}"
    expect read_spans(lines.join("\n"), counting, length).mistakes.any(it => it.line == place + 2)
  }
}

test "a number before any row is marked" (counting: Counting, entries: Entries, pick: u8) {
  var list = write(entries, counting, true)
  place = list.places[Int(pick) % entries.size]
  list.lines[place] = "{pick} {list.lines[place]}"
  expect read_spans(list.lines.join("\n"), counting, length).mistakes
    .any(it => it.line == place + 1)
}

test "a row is marked wherever it lands, whatever is put before or around its times" (
  counting: Counting,
  entries: Entries,
  row: Entry,
  separator: Separator,
  pick: u8,
) {
  var lines = each([], [Text("WEBVTT")]) + write(entries, counting, false).lines
  place = Int(pick) % lines.size
  if lines[place].starts_with("#") or lines[place].starts_with("NOTE") { return }
  (before, after) =
    each(("Bye.", ""), (" ANN ", ":"), (" “Bye”", ""), ("\nANN: ", ""), ("\n[", "]"))
  (start, end) = row.times(counting)
  lines[place] += "{before}{start}{separator.text}{end}{after} Over the cut"
  line = place + 1 + before.count("\n")
  expect read_spans(lines.join("\n"), counting, length).mistakes.any(it => it.line == line)
}

test "a line of spaces is a blank line, except directly under the times in WebVTT" (
  counting: Counting,
  entries: Entries,
  pick: u8,
) {
  is_webvtt = each(true, false)
  lines = (if is_webvtt { [Text("WEBVTT"), ""] } else { [] }) + write(entries, counting, true).lines
  (spaces, line_end) = each((" ", "\n"), ("   ", "\r\n"))
  place = Int(pick) % lines.size + 1
  (before, after) = (lines[..place], lines[place..])
  is_under_times = lines[place - 1].contains("-->") and not lines[place - 1].contains("Line")
  same = if is_webvtt and is_under_times { copy lines } else { before + [Text("")] + after }
  expect read_spans((before + [Text(spaces)] + after).join(line_end), counting, length)
    == read_spans(same.join("\n"), counting, length)
}

// What a subtitle's words are made of, when they're at their most awkward.
table Piece | text: Str {
  word      | "Hi"
  space     | " "
  to        | " to "
  comma     | ", "
  number    | "10"
  seconds   | "148.5"
  minutes   | "4:58"
  timecode  | "00:05:02:10"
  row       | "4:58 5:02 "
  count     | "1, 2, 3"
  quote     | "\""
  opening   | "“"
  closing   | "”"
  comment   | "# "
}

test "whatever the subtitles say, they add no row, and accepting their words clears every mark" (
  counting: Counting,
  entries: Entries,
  said: List<List<Piece>>,
) {
  list = write(entries, counting, true)
  words = said
    .map(pieces => pieces.map(piece => Text(piece.text)).join(""))
    .filter(line => not line.is_blank())
  var lines: List<Text> = each([], ["WEBVTT", ""])
  for line in list.lines {
    lines.push(line)
    if line.starts_with("Line") { lines.extend(words) }
  }

  text = lines.join(each("\n", "\r\n"))
  (marked, accepted) = (
    read_spans(text, counting, length),
    read_spans(with_words_accepted(text, counting), counting, length),
  )
  written = entries.map(entry => entry.frames(counting.rate)).sorted_by(frames => frames.0)
  expect marked.found.map(span => (span.start, span.end)) == written
  expect accepted.found.map(span => (span.start, span.end)) == written and accepted.mistakes == []
  for mistake in marked.mistakes {
    expect mistake.words == Text(lines[mistake.line - 1].trim())
    expect accepted.found.any(span => span.label.contains(lines[mistake.line - 1].trim()))
  }
}
