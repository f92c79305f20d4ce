import test_tabs { BrowserTab, css, role }
import ../example { acts, drop_edl, example, look_at, mastered, open_example, pilot_edl, plain }
import ../rules/episode { Sources }
import ../rules/project { Project }

with test_tabs

test "no break is placed in speech whose row was once misread or lost" {
  tab = open_example()
  tab.click("Edit the lists")
  tab.click(role(:tab, "Dialogue"))
  for list in ["1 2:28 2:32 Over the cut", "NOTE from Ann\n298 3O2 Over the cut"] {
    tab.type("List of spoken lines", list)
    expect tab.count(css(".mistakes li")) == 1 and tab.is_disabled("Place the breaks")
  }

  tab.type("List of spoken lines", "10 --> 12 Hello\n298 302 Over the cut")
  expect tab.texts(css(".tally")) == ["2 spoken lines found"]
  tab.click("Place the breaks")
  expect acts(tab, 0) == "5:40 4:20"
}

test "files that are dropped together are refused, and not all lost but the last" {
  tab = open_example()
  tab.click("Paste an episode")
  tab.click(role(:tab, "Dialogue"))
  names = List.filled_by(each(2, 3), reel => "reel {reel}.txt")
  for name in names { tab.add_file(name, "text/plain", "1:00 1:05 Hello".bytes) }
  tab.drop_files(css(".list-field"), names)
  expect tab.texts(css(".tally")) == ["0 spoken lines found"]
  expect tab.is_visible("A list is read from one file. Join these into one first.")
}

fn edit_dialogue(tab: BrowserTab, list: Str) {
  tab.click("Edit the lists")
  tab.click(role(:tab, "Dialogue"))
  tab.type("List of spoken lines", list)
}

// The spoken lines on the timeline, each as its first frame and its end.
fn spoken(tab: BrowserTab) -> Text {
  path = tab.attribute(css(".timeline .dialogue path"), "d") else ""
  path.split('M').list()[1..].map(bar => Text(bar.cut('V').0.replace(" 0H", "-"))).join(" ")
}

test "one press accepts every doubtful subtitle for good, and a later one is marked afresh" {
  set_time_limit(120s)
  said = [
    "3:00 to 7:00 every day.",
    "1:30 to 2 tomorrow.",
    "00:00:05 left on the clock.",
    "10 to 12 people came.",
    "1, 2, 3, go!",
    `10, 20 "good" years, 9:00 to 17:00.`,
  ]

  var subtitles = ""
  for i, start in ["00:10", "00:20", "00:30", "00:40", "00:50", "01:00"] {
    subtitles.add("{i + 1}\n00:{start},000 --> 00:{start[..4]}2,000\n{said[i]}\n\n")
  }

  tab = open_example()
  edit_dialogue(tab, subtitles)
  expect tab.texts(css(".mistakes li")) == List.filled_by(6, i => "Line {4 * i + 3}: {said[i]}")
  expect tab.is_disabled("Place the breaks")
  tab.click("These are all words")
  expect tab.count(css(".mistakes li")) == 0 and tab.count("These are all words") == 0
  expect tab.texts(css(".tally")) == ["6 spoken lines found"]
  tab.click("Place the breaks")
  tab.reload()
  expect tab.count(css(".alert")) == 0 and acts(tab, 0) == "5:00 5:00"
  expect spoken(tab) == "250-300 500-550 750-800 1000-1050 1250-1300 1500-1550"

  tab.click("Edit the lists")
  tab.click(role(:tab, "Dialogue"))
  tab.type("List of spoken lines", "{tab.value("List of spoken lines")}70 --> 72\n{said[0]}")
  expect tab.texts(css(".mistakes li")) == ["Line 26: {said[0]}"]
}

test "a row directly under a subtitle is marked, and after a blank line it's read" {
  tab = open_example()
  edit_dialogue(tab, "00:00:10,000 --> 00:00:12,000\nHi\n4:58 5:02 Over the cut")
  expect tab.texts(css(".mistakes li")) == ["Line 3: 4:58 5:02 Over the cut"]
  tab.type("List of spoken lines", "00:00:10,000 --> 00:00:12,000\nHi\n\n4:58 5:02 Over the cut")
  tab.click("Place the breaks")
  expect spoken(tab) == "250-300 7450-7550" and acts(tab, 0) == "5:40 4:20"
}

test "accepting words clears no other kind of mistake" {
  tab = open_example()
  edit_dialogue(
    tab,
    "00:00:10,000 --> 00:00:12,000\nHi\n4:58 5:02 Over the cut\n\n00:00:20,000 --> 00:00:19,000\nBye",
  )
  tab.click("These are all words")
  expect tab.texts(css(".mistakes li")) == ["Line 5: This has to end after it starts."]
  expect tab.is_disabled("Place the breaks")
}

test "a save whose subtitle was once read as a row opens for mending" {
  sources = Sources { ..example.sources, dialogue: "10 --> 12\n3:00 to 7:00 every day." }
  tab = open_example(project: Project { ..example, sources })
  tab.click("Mend its lists")
  tab.click(role(:tab, "Dialogue"))
  tab.click("These are all words")
  tab.click("Place the breaks")
  expect tab.count(css(".alert")) == 0 and spoken(tab) == "250-300"
}

test "YouTube's WebVTT keeps its line of one space through the dialog and a reload" {
  tab = open_example()
  edit_dialogue(
    tab,
    "WEBVTT\nKind: captions\n\n00:00:10.000 --> 00:00:12.000 align:start position:0%\n \n"
      + "hello<00:00:10.480><c> there</c>",
  )
  tab.click("Place the breaks")
  tab.reload()
  expect spoken(tab) == "250-300" and look_at(tab, "11") == "00:00:11:00"
  expect tab.texts(css(".close-up .dialogue .clip")) == ["hello there"]
}

test "a master's shot changes are all marked if their list counts from the first frame" {
  tab = open_example(project: mastered)
  tab.click("Edit the lists")
  expect tab.is_visible(
    "One time on each line, as 10:01:23:12, 10:01:23.5 or 36083.5. Or paste an EDL."
  )
  tab.type("Times count from", "the first frame")
  expect tab.is_visible("One time on each line, as 00:01:23:12, 1:23.5 or 83.5. Or paste an EDL.")
  expect tab.texts(css(".mistakes li"))
    == [1, 2, 3].map(line => "Line {line}: This is after the episode ends.")
}

test "each list counts in its own way, and a new episode offers the same choices" {
  tab = open_example(project: mastered)
  tab.click("Edit the lists")
  tab.click(role(:tab, "Dialogue"))
  tab.type("Times count from", "the first frame")
  tab.type("List of spoken lines", "4:58 5:02 Over the cut")
  tab.click(role(:tab, "Music"))
  tab.type("List of music cues", "10:04:55 10:05:05 Waltz")
  tab.click("Place the breaks")
  tab.reload()
  expect look_at(tab, "300") == "10:05:00:00" and tab.count("Free break at 10:05:00:00") == 0
  expect tab.texts(css(".close-up :is(.dialogue, .music) .clip")) == ["Over the cut", "Waltz"]

  tab.click("Paste an episode")
  for (list, choice) in [
    ("Shot changes", "master"), ("Dialogue", "first_frame"), ("Music", "master"),
  ] {
    tab.click(role(:tab, list))
    expect tab.value("Times count from") == choice
  }
}

test "an EDL is counted, and is in the master's timecode whatever was chosen" {
  tab = open_example(project: plain(start: "01:00:00:00"))
  tab.click("Edit the lists")
  drop_edl(tab)
  expect tab.texts(css(".tally"))
    == ["3 shot changes and 2 dissolves found, and 1 picture event left out"]
  expect tab.value("Times count from") == "master" and tab.is_disabled("Times count from")
  tab.type("List of shot changes", "5:00")
  expect tab.value("Times count from") == "first_frame" and not tab.is_disabled("Times count from")
  drop_edl(tab)
  tab.click("Place the breaks")
  expect tab.attribute(css(".timeline .shots > svg path"), "d")
    == "M3750 100V0M11250 100V0M11300 100V0"
}

test "an EDL with a marked line, or no picture inside the episode, holds everything up" {
  tab = open_example(project: plain(start: "01:00:00:00"))
  tab.click("Edit the lists")
  drop_edl(tab, text: pilot_edl.replace("NON-DROP", "DROP"))
  expect tab.texts(css(".mistakes li"))
    == ["Line 2: This EDL is in drop-frame, but the rate is 25 fps."]
  expect tab.is_disabled("Place the breaks")
  drop_edl(tab)
  tab.type("Starts at", "")
  expect tab.is_visible(
    "The EDL has no picture inside the episode. Its picture starts at 00:59:52:00."
  )
  expect tab.is_disabled("Place the breaks") and tab.count(css(".mistakes li")) == 0
}
