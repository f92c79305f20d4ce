import json
import test_tabs { css }
import ../example {
  example, feature, open_example, protect, save_field, scene_times, with_scene_and_pin,
}
import ../rules/episode { Sources }
import ../rules/placement { Break }
import ../rules/project { Project }
import ../rules/span { Span }

with test_tabs

test "a scene can stay on its cuts at a new frame rate, and one Undo takes it all back" {
  tab = open_example(project: feature)
  protect(tab, "Vigil", "00:38:00:00", "00:40:00:00")
  save_field(tab, "Frame rate", "24 fps")
  tab.click("Keep their timecodes")
  expect tab.is_visible("01:20:00:00 at 24 fps") and tab.is_visible("Light break at 00:40:00:00")
  expect scene_times(tab, "Vigil") == "00:38:00:00 to 00:40:00:00"
  tab.click("Undo")
  expect tab.is_visible("01:20:00:00 at 23.976 fps")
  expect scene_times(tab, "Vigil") == "00:38:00:00 to 00:40:00:00"
}

test "a scene can keep its clock time instead" {
  tab = open_example(project: feature)
  protect(tab, "Vigil", "00:38:00:00", "00:40:00:00")
  save_field(tab, "Frame rate", "24 fps")
  tab.click("Keep their clock times")
  expect scene_times(tab, "Vigil") == "00:38:02:06 to 00:40:02:10"
}

test "nothing is asked with no scene and no pin, or of a new episode" {
  tab = open_example(project: feature)
  save_field(tab, "Frame rate", "24 fps")
  expect tab.count(css("dialog")) == 0 and tab.is_visible("01:20:00:00 at 24 fps")
  tab.click("Pin")
  tab.click("Paste an episode")
  tab.type("Frame rate", "25 fps")
  tab.type("Length", "80:00")
  tab.click("Place the breaks")
  expect tab.count(css("dialog")) == 0 and tab.is_visible("01:20:00:00 at 25 fps")
}

test "a pin is enough to be asked, and backing out changes nothing and keeps what was typed" {
  pinned = Project { ..feature, pins: [Break { frame: 57_600, tier: 0 }] }
  tab = open_example(project: pinned)
  tab.click("Edit the lists")
  tab.type("Title", "Second try")
  tab.type("Frame rate", "24 fps")
  tab.click("Place the breaks")
  if each(true, false) { tab.click("Keep editing") } else { tab.press("escape") }
  expect tab.count(css("dialog")) == 1 and tab.value("Title") == "Second try"
  expect tab.stored(:local, "project") == json.encode(pinned)
  tab.click("Place the breaks")
  tab.click("Keep their timecodes")
  expect tab.is_visible("Second try") and tab.is_visible("Light break at 00:40:00:00, pinned")
}

test "lists that another tab saves during the question aren't replaced without asking" {
  tab = open_example()
  save_field(tab, "Frame rate", "24 fps")
  theirs = Project { ..example, sources: Sources { ..example.sources, music: "" } }
  tab.store(:local, "project", json.encode(theirs))
  tab.click("Keep their timecodes")
  expect tab.stored(:local, "project") == json.encode(theirs)
  tab.click("Replace them")
  expect tab.is_visible("00:10:00:00 at 24 fps") and tab.count(css("dialog")) == 0
}

test "a new rate is refused if the project couldn't be opened after it" {
  edge = Project { ..feature, scenes: [Span { start: 0, end: 24 * 3600 * 24 }] }
  tab = open_example(project: edge)
  save_field(tab, "Frame rate", "24 fps")
  tab.click("Keep their clock times")
  expect tab.is_visible("That would put a scene or a pin more than a day into the episode.")
  expect tab.stored(:local, "project") == json.encode(edge)
}

// Its scene is from 01:02:00:00 to 01:03:00:00, and its pin is at 01:05:00:00.
const at_one_hour = with_scene_and_pin("01:00:00:00")

test "a new start asks what to keep, and one Undo takes either answer back" {
  (answer, scene, pin) = each(
    ("Keep their timecodes", "01:02:00:00 to 01:03:00:00", "01:05:00:00"),
    ("Keep their clock times", "01:01:58:00 to 01:02:58:00", "01:04:58:00"),
  )
  tab = open_example(project: at_one_hour)
  save_field(tab, "Starts at", "00:59:58:00")
  tab.click(answer)
  expect scene_times(tab, "Vigil") == scene and tab.is_visible("Free break at {pin}, pinned")
  tab.click("Undo")
  expect Project.from_json(tab.stored(:local, "project") else "")?.unsettled() == at_one_hour
}

test "a new rate and a new start are asked about together" {
  tab = open_example(project: at_one_hour)
  tab.click("Edit the lists")
  tab.type("Frame rate", "24 fps")
  tab.type("Starts at", "00:59:58:00")
  tab.click("Place the breaks")
  expect tab.is_visible(
    "Where should the scenes and pins be at 24 fps with a start of 00:59:58:00?"
  )
  tab.click("Keep their timecodes")
  expect tab.count(css("dialog")) == 0 and tab.is_visible("Free break at 01:05:00:00, pinned")
}

test "the same start, written another way, asks nothing" {
  tab = open_example(project: at_one_hour)
  save_field(tab, "Starts at", "1:00:00")
  expect tab.count(css("dialog")) == 0 and tab.is_visible("Free break at 01:05:00:00, pinned")
}

test "an answer that would put something before the first frame is refused, and can be changed" {
  (project, reason) = each(
    (at_one_hour, "That would make the scene “Vigil” start before the first frame."),
    (at_one_hour.without_scene(0), "That would put the pin at 01:05:00:00 before the first frame."),
  )
  start = if project.scenes.is_empty() { "01:06:00:00" } else { "01:02:30:00" }
  tab = open_example(project: project)
  save_field(tab, "Starts at", start)
  tab.click("Keep their timecodes")
  expect tab.is_visible(reason) and tab.value("Starts at") == start
  expect tab.stored(:local, "project") == json.encode(project)
  tab.click("Place the breaks")
  tab.click("Keep their clock times")
  expect tab.count(css("dialog")) == 0
}
