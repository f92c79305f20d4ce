import test_tabs { css }
import ../example {
  acts, cursor_time, enter, example, feature, look_at, mastered, one_break, open_example, plain,
  protect, scene_times,
}
import ../rules/episode { Sources }
import ../rules/plan { Plan }
import ../rules/project { Project }
import ../rules/span { Span }

with test_tabs

test "protecting a scene moves the break that was in it, and no other" {
  tab = open_example()
  tab.type("Scene", "The chase")
  tab.type("From", "7:10")
  enter(tab, "To", "7:50")
  expect acts(tab, 1) == "2:30 2:30 2:00 3:00" and tab.value("From") == ""
  expect tab.texts(css(".timeline .protected .clip")) == ["The chase", "Finale"]
  expect tab.texts(css(".scene .hint")) == ["0:40", "0:40"]

  // A scene may start right on a break, but not a frame before it.
  enter(tab, "Start of The chase", "7:00")
  expect acts(tab, 1) == "2:30 2:30 2:00 3:00"
  enter(tab, "Start of The chase", "00:06:59:24")
  expect tab.count("Heavy break at 00:07:00:00") == 0 and tab.count(css(".handle")) == 4
}

test "a half-filled form says what's wrong, and keeps what was typed" {
  (from, to, problem) = each(
    ("1:00", "", "Write both times, as 12:30 or 00:12:30:00."),
    ("1:00", "1:00", "A scene has to end after it starts."),
    ("10:00", "11:00", "That's after the episode ends."),
  )
  tab = open_example()
  tab.type("From", from)
  tab.type("To", to)
  tab.click("Protect")
  expect tab.is_visible(problem) and tab.value("From") == from and tab.is_disabled("Undo")
}

test "a scene can be renamed and removed, but not turned inside out" {
  tab = open_example()
  enter(tab, "Name of Finale", "Ending")
  enter(tab, "End of Ending", "8:00")
  expect tab.value("End of Ending") == "00:09:20:00"
  tab.click("Stop protecting Ending")
  expect tab.is_visible("Nothing is protected. A break may fall in any pause between two lines.")
}

test "a scene's times are rounded outward to whole frames" {
  tab = open_example()
  tab.type("From", "1.03")
  enter(tab, "To", "2.01")
  expect tab.value("Start of Scene 2") == "00:00:01:00"
    and tab.value("End of Scene 2") == "00:00:02:01"
}

test "changing or removing one scene leaves the others protected" {
  tab = open_example()
  tab.type("Scene", "Opening")
  tab.type("From", "0:10")
  enter(tab, "To", "0:40")
  enter(tab, "End of Finale", "9:30")
  expect tab.texts(css(".scene .hint")) == ["0:30", "0:50"]
  tab.click("Stop protecting Finale")
  expect tab.texts(css(".timeline .protected .clip")) == ["Opening"]
}

test "renaming a scene doesn't cut it down to an episode that was given too short" {
  sources = Sources { ..example.sources, length: "9:01" }
  tab = open_example(project: Project { ..example, sources })
  enter(tab, "Name of Finale", "Ending")
  expect tab.value("End of Ending") == "00:09:20:00"
}

test "changing one of a scene's fields leaves the others, wherever the episode ends" {
  sources = Sources { ..example.sources, length: each("8:00", "9:00", "10:00"), shots: "" }
  tab = open_example(project: Project { ..example, sources })
  var fields: List<Text> = ["Finale", "00:08:40:00", "00:09:20:00"]
  (field, label, typed) = each((0, "Name", "Ending"), (1, "Start", "00:07:50:00"))
  enter(tab, "{label} of Finale", typed)
  fields[field] = typed
  expect ["Name", "Start", "End"].map(name => tab.value("{name} of {fields[0]}")) == fields
}

test "a scene that's typed from the ruler is protected to its end" {
  tab = open_example(project: feature)
  protect(tab, "Vigil", "38:00", "40:00")
  expect scene_times(tab, "Vigil") == "00:38:00:00 to 00:40:00:00"
  enter(tab, "Start of Vigil", "37:00")
  enter(tab, "End of Vigil", "0:41:00")
  expect scene_times(tab, "Vigil") == "00:37:00:00 to 00:41:00:00"
}

test "a scene's fields and their hints are the master's" {
  tab = open_example(project: mastered)
  expect ["From", "To"].map(field => tab.attribute(field, "placeholder") else "")
    == ["10:12:30", "10:14:05"]
  protect(tab, "Vigil", "1:00", "10:02:00")
  expect tab.is_visible("That's before the episode starts, at 10:00:00:00.")
  protect(tab, "Vigil", "60", "10:02:00")
  expect scene_times(tab, "Vigil") == "10:01:00:00 to 10:02:00:00"
  enter(tab, "Start of Vigil", "09:59:59:24")
  enter(tab, "End of Vigil", "10:02:10:05")
  expect scene_times(tab, "Vigil") == "10:01:00:00 to 10:02:10:05"
}

test "a scene that's left running past midnight can still be given a new start" {
  sources = Sources { ..mastered.sources, start: "23:49:00:00", shots: "" }
  scenes = [Span { start: 14_000, end: 18_000, label: "Vigil" }]
  tab = open_example(project: Project { ..mastered, sources, scenes })
  enter(tab, "Start of Vigil", "23:58:00")
  expect scene_times(tab, "Vigil") == "23:58:00:00 to 24:01:00:00"
}

const long_master = Project {
  sources: plain(length: "1:30:00", start: "01:00:00:00", shots: "5:30").sources,
  plans: [Plan { ..one_break, shortest_act: 60, longest_act: 5400 }],
}

test "a scene's time with a colon and a fraction is the master's, and bare seconds aren't" {
  (from, to) = each(("1:05:00.5", "1:06:00.5"), ("300.5", "360.5"))
  tab = open_example(project: long_master)
  expect tab.is_visible("Free break at 01:05:30:00")
  protect(tab, "Vigil", from, to)
  expect scene_times(tab, "Vigil") == "01:05:00:12 to 01:06:00:13"
  expect tab.count("Free break at 01:05:30:00") == 0 and tab.count(css(".handle")) == 1
}

test "a time with a fraction is refused before the start, however close it is" {
  (field, typed) = (each("From", "To", "Go to"), each("5:00.5", "59:59.99"))
  tab = open_example(project: long_master)
  tab.type("From", "1:05:00")
  tab.type("To", "1:06:00")
  enter(tab, field, typed)
  expect tab.is_visible("That's before the episode starts, at 01:00:00:00.")
  expect tab.is_disabled("Undo") and cursor_time(tab) == "01:05:30:00"
}

test "at 23.976 fps, a scene's fields and Go to take a fraction by the clock, and stop at the end" {
  tab = open_example(project: plain(rate: :ntsc_film, start: "01:00:00:00"))
  protect(tab, "Vigil", "1:08:00.5", "1:11:00")
  expect scene_times(tab, "Vigil") == "01:08:00:00 to 01:10:00:00"
  expect ["1:08:00.5", "1:10:00", "1:08:00"].map(time => look_at(tab, time))
    == ["01:08:00:00", "01:09:59:23", "01:08:00:00"]
  expect look_at(tab, "1:10:01") == "01:08:00:00"
    and tab.is_visible("That's after the episode ends.")
}
