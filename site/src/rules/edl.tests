import ../example { pilot_edl }

const master = Timebase { rate: :pal, start: 3600 }

fn marked(text: Str, timebase: Timebase = master) -> List<Size> {
  read_events(text, timebase).mistakes.map(mistake => mistake.line)
}

test "an EDL is a list whose first line that isn't blank is a title" {
  expect is_edl("{each("", "\u{feff}", "\r\n \n  ")}{pilot_edl}")
  expect not is_edl(each("", "# TITLE: Pilot", "0:05\nTITLE: Pilot"))
}

test "the picture events are read, and the other lines are passed over" {
  reading = read_events(pilot_edl.replace("D    050", each("D    050", "W001 050")), master)
  expect reading.mistakes == []
  expect reading.found.map(event => (event.record_in, event.dissolve_end, event.record_out)) == [
    (-200, -200, 0),
    (0, 0, 3750),
    (3750, 3750, 7475),
    (7475, 7475, 7475),
    (7475, 7525, 11_225),
    (11_225, 11_225, 11_225),
    (11_225, 11_250, 11_300),
    (11_300, 11_300, 15_000),
  ]
}

test "a damaged line is marked, and no other is" {
  (good, bad, line) = each(
    ("NON-DROP FRAME", "DROP FRAME", 2),
    ("003  A002   V    C", "003  A002   V    K", 7),
    ("003  A002   V    C", "003  A002   V    C 010", 7),
    ("003  A002", "OO3  A002", 7),
    ("003  A002", "003  A 002", 7),
    ("01:02:30:00 01:04:59:00", "01:02:30:00 01:02:00:00", 7),
    ("01:02:30:00 01:04:59:00", "01:02:30:00 01:04:58:25", 7),
    ("01:02:30:00 01:04:59:00", "01:02:30:00 01:04:59.00", 7),
    ("D    050", "D", 11),
    ("D    050", "W 050", 11),
    ("D    050", "D 9223372036854775807", 11),
  )
  expect marked(pilot_edl.replace(good, bad)) == [line]
}

test "an event is marked whichever word it loses, and whichever two run together" {
  for index, line in lines_of(pilot_edl) {
    if not line.starts_with("00") { continue }
    words = words_of(line)
    for i in 0..words.size {
      (before, after) = (words[..i].join(" "), words[i + 1..].join(" "))
      for damaged in [
        "{before} {after}",
        "{before} {words[i]}{if after == "" { "x" } else { after }}",
      ] {
        expect marked(pilot_edl.replace(line, damaged)) == [index + 1]
      }
    }
  }
}

test "only the first FCM line has to agree with the rate" {
  rate = Rate.all[each(0..Rate.all.size)]
  (mode, is_drop) = each(("DROP FRAME", true), ("NON-DROP FRAME", false), ("Non Drop Frame", false))
  text = "TITLE: Pilot\nFCM: {mode}\nFCM: DROP FRAME\nFCM: NON-DROP FRAME"
  expect marked(text, timebase: Timebase { rate })
    == if is_drop == (rate is :ntsc_drop) { [] } else { [2] }
}

test "a source may be at any rate, but a record time has to be one of the master's labels" {
  drop = Timebase { rate: :ntsc_drop, start: 3600 }
  event = "TITLE: Pilot\n001 A V C 05:00:00;59 99:01:00:119 01:00:00:00"
  expect marked("{event} 01:01:00:00") == [] and marked("{event} 01:01:00;02", timebase: drop) == []
  expect marked("{event} 01:01:00;02") == [2]
    and marked("{event} 01:01:00;00", timebase: drop) == [2]
}

test "a comment with many numbers isn't an event, unless they're four timecodes" {
  expect marked("TITLE: 1\n* ASC_SOP (1.0 1.0 1.0)(0.0 0.0 0.0)(1.0 1.0 1.0) 1.0 1.0 1.0") == []
  expect marked("TITLE: 1\n* 00:00:00:00,00:00:08:00,00:59:52:00,01:00:00:00") == [2]
}

test "no text makes the reader panic" (text: Text, timebase: Timebase) {
  _ = read_events("{each("", "001 A V ")}{text}", timebase)
}
