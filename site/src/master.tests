// Working from a master that doesn't start at zero.
import test_tabs { css, role, wait }
import ./example {
  cue_sheet_file, cursor_time, enter, look_at, mastered, one_break, open_example, plain, protect,
  scene_times,
}
import ./rules/episode { Sources }
import ./rules/placement { Break }
import ./rules/plan { Plan }
import ./rules/project { Project }
import ./rules/span { Span }
import ./rules/timecode { Rate }

with test_tabs

test "episode timecodes are the master's, and viewing times and lengths count from zero" {
  tab = open_example(project: mastered)
  tab.click("Free break at 10:05:00:00")
  expect tab.texts(css(".clocks dd")) == ["10:05:00:00", "00:05:30:00"]
  expect tab.texts(css(".burn-in .timecode")) == ["10:04:59:24", "10:05:00:00"]
  expect tab.texts(css(".cue-sheet tbody tr:nth-child(2) td"))[1..4]
    == ["10:05:00:00", "00:05:30:00", "00:06:00:00"]
  expect tab.is_visible("00:10:00:00 at 25 fps")
}

test "a report names the master's timecodes" {
  tab = open_example(project: mastered.with_pin(Break { frame: 750, tier: 0 }))
  expect tab.has_text(css(".report"), "No spacing works with Free breaking at 10:00:30:00.")
  expect tab.is_visible("Unpin 10:00:30:00")
}

test "a new episode offers the last one's start, and one that can't be is refused with the reason" {
  tab = open_example(project: mastered)
  tab.click("Paste an episode")
  expect tab.value("Starts at") == "10:00:00:00"
  tab.type("Frame rate", "29.97 fps, drop-frame")
  tab.type("Length", "10:00")
  for (start, reason) in [
    ("00:59:00;00", "The episode can't start there, since drop-frame skips that label."),
    ("01:00:00;12", "The start has to be on a whole second, with 00 for its frames."),
    ("23:55:30;00", "From that start, the episode wouldn't end before 24:00:00:00."),
    ("soon", "The start isn't a timecode at 29.97 fps, drop-frame. Write it as 01:00:00:00."),
  ] {
    tab.type("Starts at", start)
    expect tab.is_visible(reason) and tab.is_disabled("Place the breaks")
  }

  tab.type("Starts at", "00:59:30;00")
  expect not tab.is_disabled("Place the breaks")
}

test "Go to takes the master's timecodes, and seconds from the first frame" {
  tab = open_example(project: mastered)
  expect look_at(tab, each("10:05:00", "10:05:00:00", "300", "10:05:00.0")) == "10:05:00:00"
}

test "Go to refuses a timecode before the start, and its hint is the master's" {
  (typed, reason) = each(
    ("5:00", "That's before the episode starts, at 10:00:00:00."),
    ("09:59:59:24", "That's before the episode starts, at 10:00:00:00."),
    ("soon", "Write a time, as 10:12:30 or 10:12:30:00."),
  )
  tab = open_example(project: mastered)
  expect look_at(tab, typed) == "10:02:30:00" and tab.is_visible(reason)
}

test "the first and the last timecode find their own frames too" {
  tab = open_example(project: mastered)
  expect look_at(tab, "10:09:59:24") == "10:09:59:24"
  enter(tab, "Go to", "10:00:00:00")
  expect tab.texts(css(".clocks dd")) == ["10:00:00:00", "00:00:00:00"]
  expect tab.texts(css(".burn-in .timecode")) == ["10:00:00:00"]
  tab.click("Pin here")
  expect tab.is_disabled("Undo")
  tab.click("Play")
  wait(1500ms)
  expect tab.texts(css(".burn-in .timecode"))[0].starts_with("10:00:01:")
}

test "the ruler is the master's" {
  (rate, start, mark, place) = each(
    (Rate.pal, "10:00:00:00", "10:05:00", "left: 50%;"),
    (Rate.ntsc_drop, "00:59:30;00", "1:00:00", "left: 5.005%;"),  // Frame 900 of 17,982.
  )
  sources = Sources { ..mastered.sources, rate, start, shots: "" }
  tab = open_example(project: Project { ..mastered, sources })
  expect tab.attribute(css(".timeline .ruler span", text: mark), "style") == place
}

test "a scene's fields and their hints are the master's" {
  tab = open_example(project: mastered)
  expect ["From", "To"].map(field => tab.attribute(field, "placeholder") else "")
    == ["10:12:30", "10:14:05"]
  protect(tab, "Vigil", "1:00", "10:02:00")
  expect tab.is_visible("That's before the episode starts, at 10:00:00:00.")
  protect(tab, "Vigil", "60", "10:02:00")
  expect scene_times(tab, "Vigil") == "10:01:00:00 to 10:02:00:00"
  enter(tab, "Start of Vigil", "09:59:59:24")
  enter(tab, "End of Vigil", "10:02:10:05")
  expect scene_times(tab, "Vigil") == "10:01:00:00 to 10:02:10:05"
}

test "a scene that's left running past midnight can still be given a new start" {
  sources = Sources { ..mastered.sources, start: "23:49:00:00", shots: "" }
  scenes = [Span { start: 14_000, end: 18_000, label: "Vigil" }]
  tab = open_example(project: Project { ..mastered, sources, scenes })
  enter(tab, "Start of Vigil", "23:58:00")
  expect scene_times(tab, "Vigil") == "23:58:00:00 to 24:01:00:00"
}

test "a master's shot changes are all marked if their list counts from the first frame" {
  tab = open_example(project: mastered)
  tab.click("Edit the lists")
  expect tab.is_visible(
    "One time on each line, as 10:01:23:12, 10:01:23.5 or 36083.5. Or paste an EDL."
  )
  tab.type("Times count from", "the first frame")
  expect tab.is_visible("One time on each line, as 00:01:23:12, 1:23.5 or 83.5. Or paste an EDL.")
  expect tab.texts(css(".mistakes li"))
    == [1, 2, 3].map(line => "Line {line}: This is after the episode ends.")
}

test "each list counts in its own way, and a new episode offers the same choices" {
  tab = open_example(project: mastered)
  tab.click("Edit the lists")
  tab.click(role(:tab, "Dialogue"))
  tab.type("Times count from", "the first frame")
  tab.type("List of spoken lines", "4:58 5:02 Over the cut")
  tab.click(role(:tab, "Music"))
  tab.type("List of music cues", "10:04:55 10:05:05 Waltz")
  tab.click("Place the breaks")
  tab.reload()
  expect look_at(tab, "300") == "10:05:00:00" and tab.count("Free break at 10:05:00:00") == 0
  expect tab.texts(css(".close-up :is(.dialogue, .music) .clip")) == ["Over the cut", "Waltz"]

  tab.click("Paste an episode")
  for (list, choice) in [
    ("Shot changes", "master"), ("Dialogue", "first_frame"), ("Music", "master"),
  ] {
    tab.click(role(:tab, list))
    expect tab.value("Times count from") == choice
  }
}

test "in drop-frame, a break is at its master's timecode, and its viewing time counts from zero" {
  sources = Sources {
    ..mastered.sources,
    rate: :ntsc_drop,
    start: "00:59:30;00",
    shots: "01:05:00;02",
  }

  tab = open_example(project: Project { sources, plans: [one_break] })
  expect tab.texts(css(".burn-in .timecode")) == ["01:04:59;29", "01:05:00;02"]

  // The CSV has quotes wherever a spreadsheet might split a row at its semicolons.
  expect cue_sheet_file(tab).lines()[1].replace("\"", "")
    == "Free,1,01:05:00;02,330.063,00:05:30;02,330.063,00:06:00;04,360.093"
}

const long_master = Project {
  sources: plain(length: "1:30:00", start: "01:00:00:00", shots: "5:30").sources,
  plans: [Plan { ..one_break, shortest_act: 60, longest_act: 5400 }],
}

test "a scene's time with a colon and a fraction is the master's, and bare seconds aren't" {
  (from, to) = each(("1:05:00.5", "1:06:00.5"), ("300.5", "360.5"))
  tab = open_example(project: long_master)
  expect tab.is_visible("Free break at 01:05:30:00")
  protect(tab, "Vigil", from, to)
  expect scene_times(tab, "Vigil") == "01:05:00:12 to 01:06:00:13"
  expect tab.count("Free break at 01:05:30:00") == 0 and tab.count(css(".handle")) == 1
}

test "a time with a fraction is refused before the start, however close it is" {
  (field, typed) = (each("From", "To", "Go to"), each("5:00.5", "59:59.99"))
  tab = open_example(project: long_master)
  tab.type("From", "1:05:00")
  tab.type("To", "1:06:00")
  enter(tab, field, typed)
  expect tab.is_visible("That's before the episode starts, at 01:00:00:00.")
  expect tab.is_disabled("Undo") and cursor_time(tab) == "01:05:30:00"
}
