import ./timecode { Rate }

const hour = 90_000
const pal = Timebase { rate: :pal }

fn spans(text: Str) -> Reading<Span> { read_spans(text, pal, hour) }

fn bad_lines<T>(reading: Reading<T>) -> List<Size> { reading.mistakes.map(mistake => mistake.line) }

test "shot changes come back in order, once each, without the episode's own ends" {
  text = "# cuts\n0\n00:00:10:05 kitchen\n\n4\n0:04.01\r\n1:00:00\n"
  expect read_cuts(text, pal, hour) == Reading { found: [100, 255] }
}

test "a shot list's mistakes are reported by line" {
  reading = read_cuts("4\nsoon\n2 00:00:09:00\n1:00:01\n00:00:01:25", pal, hour)
  expect reading.found == [100] and bad_lines(reading) == [2, 3, 4, 5]
}

test "a shot change with a second time anywhere on its line is marked" {
  line = each(
    "001  AX  V  C  00:00:00:00 00:00:05:00 00:00:00:00 00:00:05:00",
    "0:05 kitchen 0:09",
    "0:05 kitchen (0:09)",
    "0:05 kitchen 00:00:09;00",
    "5.5 - 9",
    "1 kitchen 83.5",
    "1 83.5, kitchen",
    "#1 0:05",
  )
  reading = read_cuts(line, pal, hour)
  expect reading.found == [] and bad_lines(reading) == [1]
}

test "a shot's name may have a number in it, if the time can't be the row's number" {
  text = "0:04 Scene 2\n5.0 Shot 1200, 16:9 Reel:12\n6 - kitchen\n# 7"
  expect read_cuts(text, pal, hour) == Reading { found: [100, 125, 150] }
  expect read_cuts("5 Shot 12", pal, hour).mistakes.map(mistake => mistake.message)
    == ["If “5” numbers the row, take it out. If it's seconds, write 5.0."]
}

test "a shot change's clock time goes to the nearest frame" {
  expect read_cuts("1.019\n2.021\n3.039", pal, hour).found == [25, 51, 76]

  // These frames begin at 41.708 and 83.417 ms, which a list rounds up and down.
  expect read_cuts("0.042\n0.083", Timebase { rate: :ntsc_film }, hour).found == [1, 2]
}

test "a cut that's listed to the millisecond comes back as its own frame" (rate: Rate, n: u16) {
  frame = Int(n) + 1
  ms = frame * rate.period_ms / rate.base + each(0, 1)
  expect read_cuts(clock(ms), Timebase { rate }, hour) == Reading { found: [frame] }
}

test "a plain list takes several separators, in any order" {
  text = "10 12 Third\n1 - 2 First\n00:00:03:00\t00:00:04:01\tSecond, at last\n20, 21"
  expect spans(text) == Reading {
    found: [
      Span { start: 25, end: 50, label: "First" },
      Span { start: 75, end: 101, label: "Second, at last" },
      Span { start: 250, end: 300, label: "Third" },
      Span { start: 500, end: 525 },
    ],
  }
}

test "SubRip is read with its words, and its times are rounded outward" {
  text = "\u{feff}1\r\n00:00:01,030 --> 00:00:02,010\r\n<i>Count them.</i>\r\n30 20 10\r\n\r\n"
    + "2\r\n00:00:03,000-->00:00:04,000\r\nNOTE this.\r\n3\r\n00:00:05,000 --> 00:00:06,000\r\n"
  expect spans(text) == Reading {
    found: [
      Span { start: 25, end: 51, label: "Count them. 30 20 10" },
      Span { start: 75, end: 100, label: "NOTE this." },
      Span { start: 125, end: 150 },
    ],
  }
}

test "WebVTT's header, notes, names and settings are passed over" {
  text = "WEBVTT\nKind: captions\n\nNOTE by Ann\nand Bo\n\nintro\n00:01.000 --> 00:02.000 align:start\nHi"
  expect spans(text) == Reading { found: [Span { start: 25, end: 50, label: "Hi" }] }
}

test "YouTube's line of one space under the times doesn't end the subtitle" {
  text = "WEBVTT\nKind: captions\n\n00:00:10.000 --> 00:00:12.000 align:start position:0%\n \n"
    + "hello<00:00:10.480><c> there</c>"
  expect spans(text) == Reading { found: [Span { start: 250, end: 300, label: "hello there" }] }
}

test "a damaged line is reported, and is never taken for words or a name" {
  expect bad_lines(spans("1\n00:00:01,000 --> 00:00:0x,000\nHello")) == [2]
  expect bad_lines(spans("1 --> 2\nHi\n00:00:03,000 00:00:0x,000\n")) == [3]
  expect bad_lines(spans("5 4\n7\nhello there\n3601 3602\n1 0:00:02 0:00:03")) == [1, 2, 3, 4, 5]
  expect spans("1 2 Hello\n3 --> 4").found.size == 2
}

test "a line of a plain list isn't lost among subtitles or after a note" {
  expect spans("NOTE from Ann\n1:50 1:59 Hello\n5 6").found.size == 2
  expect spans("1 -> 2 Hello\n3 4 Bye").found.size == 2
  expect spans("1 --> 2\n\n1:50 1:59 Hello").found.size == 2
  expect bad_lines(spans("1 --> 2\n1:50 1:59 Hello")) == [2]
  expect bad_lines(spans("1:50 1:5x Hello\n2:00 --> 2:05")) == [1]
  expect spans("1 --> 2\n10:30 already?").found.map(span => span.label) == ["10:30 already?"]
}

test "a mistyped row is marked after a note, among a subtitle's words, or just before a subtitle" {
  row = each("298 3O2 Over the cut", "Z98 302 Over the cut", "4:58 - 5:O2", "298, 3O2, Over")
  (before, after) = each(
    ("NOTE from Ann", ""),
    ("WEBVTT\n\nNOTE from Ann", ""),
    ("10 --> 12 Hello", ""),
    ("1\n00:00:10,000 --> 00:00:12,000\nHello", ""),
    ("", "10 --> 12\nHello"),
    ("WEBVTT\n", "10 --> 12\nHello"),
  )
  expect bad_lines(spans("{before}\n{row}\n{after}")) == [before.count("\n") + 2]
}

test "outside WebVTT, a note is one line and a subtitle has no name" {
  row = each("298 Over the cut", "ANN 298 302 Over the cut")
  expect bad_lines(spans("NOTE from Ann\n{row}")) == [2]
  expect bad_lines(spans("{row}\n10 --> 12\nHello")) == [1]
}

test "a row with an arrow and its words doesn't swallow the next" {
  expect spans("10 --> 12 Hello\n298 302 Over the cut") == Reading {
    found: [
      Span { start: 250, end: 300, label: "Hello" },
      Span { start: 7450, end: 7550, label: "Over the cut" },
    ],
  }
}

test "a subtitle's words that could be a row are marked, unless they count or are in quotes" {
  cue = "00:00:10,000 --> 00:00:12,000"
  expect bad_lines(spans("{cue}\n{each("298 302 Over the cut", "2 298 302", "- 10 to 12")}")) == [2]
  label = each("“10 to 12 people”", "3, 2, 1, go!", "1984", "12 angry men")
  expect spans("{cue}\n{label}") == Reading { found: [Span { start: 250, end: 300, label }] }
}

test "a subtitle's words that begin with a time aren't read as a row, good or bad" {
  words = each("3:00 to 7:00 every day.", "1:30 to 2 tomorrow.", "00:00:05 left on the clock.")
  reading = spans("1\n00:00:10,000 --> 00:00:12,000\n{words}\nAnd that's all.")
  expect reading.found == [Span { start: 250, end: 300, label: "And that's all." }]
  expect bad_lines(reading) == [3]
}

test "accepted words are their subtitle's, whatever quotes or times they have" {
  words = each(
    "3:00 to 7:00 every day.",
    "00:00:05 left on the clock.",
    `10, 20 "good" years, 9:00 to 17:00.`,
    `"9:00 to 17:00", or “1:00 2:00”, or 3:00 4:00`,
    `A 12" record, 1:00 2:00`,
    `"ANN",2:28,2:32,"Over the cut"`,
  )
  text = "10 --> 12\n{words}"
  expect spans(text).mistakes.map(mistake => mistake.words) == [some(Text(words))]
  expect spans(with_words_accepted(text, pal))
    == Reading { found: [Span { start: 250, end: 300, label: "\"{words}\"" }] }
}

test "accepting words leaves every other line, and every other mistake, as it was" {
  start = "WEBVTT\nANN 2:28 2:32\n\n10 --> 12\n \n"
  end = "\n\n5 4\tBackward\n20 --> 19\nHi\n"
  accepted = with_words_accepted("{start}4:58 5:02 Over the cut{end}", pal)
  expect accepted == "{start}\"4:58 5:02 Over the cut\"{end}"
  expect bad_lines(spans(accepted)) == [2, 8, 9]
}

test "a row under a subtitle isn't lost because its numbers go up in even steps" {
  expect bad_lines(spans("10 --> 12\nHello\n298 300 302 is the room")) == [3]
}

test "the styles, regions and positions of real subtitle files are no mistake" {
  start = each(
    "WEBVTT - Pilot\nX-TIMESTAMP-MAP=LOCAL:00:00:00.000,MPEGTS:900000\n\n"
      + "STYLE\n::cue \{\n  font-size: 120%;\n}\n\nREGION\nid:top\nlines:3\n\n"
      + "NOTE\n2nd draft\n\n1 - Title crawl\n00:10.000 --> 00:12.000 region:top line:0",
    "WEBVTT\n1\n00:10.000 --> 00:12.000",
    "1\n00:00:10,000 --> 00:00:12,000 X1:40 X2:600 Y1:20 Y2:50",
  )
  expect spans("{start}\n<v Ann>1 < 2")
    == Reading { found: [Span { start: 250, end: 300, label: "1 < 2" }] }
}

test "a word processor's line ends and spaces don't hide a row" {
  end = each("\r", "\u{b}", "\u{c}", "\u{85}", "\u{2028}", "\u{2029}")
  reading = spans("# Dialogue{end}10 12 Hello{end}298\u{a0}302 Over the cut")
  expect reading.mistakes == [] and reading.found.map(span => span.start) == [250, 7450]
}

test "a numbered row is marked, and isn't read from its number" {
  row = each(
    "1 2:28 2:32 Over the cut",
    "1 2:28 - 2:32 Over the cut",
    "1 2:28 --> 2:32",
    "1, 2:28, 2:32, Over the cut",
    "1\t148\t152\tOver the cut",
    "1 148 to 152",
    "1 148 4 Over the cut",
    "1 148 15Z Over the cut",
    "1.1 2:28 2:32 Over the cut",
    "1. 2:28 2:32 Over the cut",
    "#1 2:28 2:32 Over the cut",
  )
  expect spans(row).found == [] and bad_lines(spans(row)) == [1]
}

test "two rows that have run together are marked" {
  row = each("1:50 1:59 Hello 2:28 - 2:32 Over the cut", "10 --> 12 Hello 298 --> 302 Over the cut")
  expect spans(row).found == [] and bad_lines(spans(row)) == [1]
}

test "a row isn't lost among other words" {
  (text, line) = each(
    ("1:50 1:59 Hello.2:28 2:32 Over the cut", 1),
    ("110.0 119.0 Hello 148.0 152.0 Over the cut", 1),
    ("10 --> 12\nHello there.2:28 2:32 Over the cut", 2),
    ("10 --> 12\nHello\nANN 2:28 2:32 Over the cut", 3),
    ("10 --> 12\nHello\n[2:28 - 2:32] Over the cut", 3),
    ("WEBVTT\nANN,00:02:28,000,00:02:32,000,Over the cut", 2),
  )
  expect bad_lines(spans(text)) == [line]
}

test "words with numbers in them aren't taken for a row" {
  label = each(
    "Open from “9:00 to 17:00”",
    "Open at 9:00, shut at 17:00",
    "From 5,000 to 10,000, or 9 to 5",
    "It was $4.99, $5.99 at most",
    "\"Open from 9:00 to 17:00\"",
  )
  expect spans("{each("10 12 ", "10 --> 12\n")}{label}")
    == Reading { found: [Span { start: 250, end: 300, label }] }
}

test "a comment may have times in it, and so may WebVTT's tags and settings" {
  text = "WEBVTT\n\nNOTE Cut 2:28 to 2:32\n# 2:28 2:32 Out\n\n10 --> 12 position:10.5% line:80.5%\n"
    + "One<00:00:10.500><c> two</c><00:00:11.000><c> three</c>"
  expect spans(text) == Reading { found: [Span { start: 250, end: 300, label: "One two three" }] }
}

test "words may begin with a number, where that can't be the row's end" {
  (times, label) = each(
    ("0:10 0:12", "1M1 Main Title"),
    ("10.0 12", "20 years ago"),
    ("10 12", "Back at 10:30"),
    ("10 12", "“10:30 to 11:00”"),
  )
  expect spans("{times} {label}") == Reading { found: [Span { start: 250, end: 300, label }] }
}

test "a line that lasts no time, or starts as the episode ends, is marked" {
  expect bad_lines(spans("5 5\n3600 3601\n00:59:59:24 01:00:00:00")) == [1, 2]
}

test "a lone timecode is marked wherever it is" {
  expect bad_lines(spans("1 --> 2\nHello\n00:04:58,000")) == [3]
  expect bad_lines(spans("WEBVTT\nNOTE from Ann\n4:58 Over the cut")) == [3]
}

test "in WebVTT, the words just above the next times aren't taken for a name" {
  expect spans("WEBVTT\n\n1 --> 2\nHello\n3 --> 4").found[0].label == "Hello"
}

test "a line that runs past the end is cut short" {
  expect spans("3599 3700").found == [Span { start: 89_975, end: hour }]
}

test "every subtitle is found, and covers all of its time" (rate: Rate, times: List<(u16, u8)>) {
  var text = ""
  for i, (start, size) in times {
    text.add("{i + 1}\n{clock(start)} --> {clock(Int(start) + size + 1)}\nLine {i}\n\n")
  }

  reading = read_spans(text, Timebase { rate }, hour)
  expect reading.mistakes == [] and reading.found.size == times.size
  for i, (start, size) in times {
    span = reading.found.first_where(span => span.label == "Line {i}") else panic("it's missing")
    expect span.start * rate.period_ms <= Int(start) * rate.base
    expect span.end * rate.period_ms >= (Int(start) + size + 1) * rate.base
  }
}

fn clock(ms: Int) -> Text {
  "00:{(ms / 60_000).zero_pad(2)}:{(ms / 1000 % 60).zero_pad(2)},{(ms % 1000).zero_pad(3)}"
}

test "no text makes a reader panic" (text: Text) {
  _ = spans(with_words_accepted(text, pal))
  _ = spans(text)
  _ = read_cuts(text, pal, hour)
}

test "from the master's timecode, a clock time has the start taken off before it's rounded" {
  master = Timebase { rate: :ntsc_film, start: 3600 }
  (text, timebase, start, end) = each(
    ("01:40:00,000 --> 01:40:02,000", master, 57_542, 57_591),
    ("1:40:00 6002", master, 57_542, 57_591),
    ("00:40:00,000 --> 00:40:02,000", Timebase { rate: :ntsc_film }, 57_542, 57_591),
    ("01:40:00:00 01:40:02:00", master, 57_600, 57_648),
  )
  expect read_spans(text, timebase, 63_360) == Reading { found: [Span { start, end }] }
  expect [57_542, 57_591].map(frame => master.timecode(frame)) == ["01:39:57:14", "01:39:59:15"]
}

test "a line with a time before the start is marked, however near it is" {
  master = Timebase { rate: :ntsc_film, start: 3600 }
  early = each("00:59:59:00", "00:59:59:23", "00:59:59,999", "83.5")
  marked = [Mistake { line: 1, message: "This is before the episode starts, at 01:00:00:00." }]
  expect read_spans("{early} 01:00:01:00 Early", master, hour).mistakes == marked
  expect read_cuts(early, master, hour).mistakes == marked
  expect read_cuts("01:00:00:00\n01:00:00,000\n01:00:00:01", master, hour) == Reading { found: [1] }
}

// The words are built from pieces of escapes, so that they often look like one themselves.
table Piece  | shown: Str | written: Str {
  ampersand  | "&"        | "&amp;"
  less       | "<"        | "&lt;"
  greater    | ">"        | "&gt;"
  hard_space | "\u{a0}"   | "&nbsp;"
  amp_name   | "amp;"     | "amp;"
  less_name  | "lt;"      | "lt;"
  space_name | "nbsp;"    | "nbsp;"
  letter     | "i"        | "i"
  italics    | ""         | "<i>"
}

test "whatever a subtitle says, it reads back from WebVTT, and SRT's is left as written" (
  lines: [List<Piece>; 2],
) {
  written = lines.map(line => "A{line.map(piece => piece.written).join("")}")
  shown = lines.map(line => "A{line.map(piece => piece.shown).join("")}")
  subtitle = "00:01.000 --> 00:02.000\n{written.join("\n")}"
  expect spans("WEBVTT\n\n{subtitle}").found.map(span => span.label) == [shown.join(" ")]
  expect spans(subtitle).found.map(span => span.label) == [written.join(" ").replace("<i>", "")]
}
