// Pasting an EDL, and keeping the breaks out of its dissolves.
import test_tabs { BrowserTab, css, role }
import ./example {
  cursor_time, look_at, one_break, open_copy, open_example, open_sample, pilot_edl, plain,
  save_copy,
}
import ./rules/episode { Origins, Sources }
import ./rules/placement { Break }
import ./rules/plan { ActSeconds, Plan }
import ./rules/project { Project }

with test_tabs

// This is much quicker than typing it.
fn drop_edl(tab: BrowserTab, text: Str = pilot_edl) {
  tab.add_file("pilot.edl", "text/plain", text.bytes)
  tab.drop_files(css(".list-field"), ["pilot.edl"])
}

test "an EDL is counted, and is in the master's timecode whatever was chosen" {
  tab = open_example(project: plain(start: "01:00:00:00"))
  tab.click("Edit the lists")
  drop_edl(tab)
  expect tab.texts(css(".tally"))
    == ["3 shot changes and 2 dissolves found, and 1 picture event left out"]
  expect tab.value("Times count from") == "master" and tab.is_disabled("Times count from")
  tab.type("List of shot changes", "5:00")
  expect tab.value("Times count from") == "first_frame" and not tab.is_disabled("Times count from")
  drop_edl(tab)
  tab.click("Place the breaks")
  expect tab.attribute(css(".timeline .shots > svg path"), "d")
    == "M3750 100V0M11250 100V0M11300 100V0"
}

test "an EDL with a marked line, or no picture inside the episode, holds everything up" {
  tab = open_example(project: plain(start: "01:00:00:00"))
  tab.click("Edit the lists")
  drop_edl(tab, text: pilot_edl.replace("NON-DROP", "DROP"))
  expect tab.texts(css(".mistakes li"))
    == ["Line 2: This EDL is in drop-frame, but the rate is 25 fps."]
  expect tab.is_disabled("Place the breaks")
  drop_edl(tab)
  tab.type("Starts at", "")
  expect tab.is_visible(
    "The EDL has no picture inside the episode. Its picture starts at 00:59:52:00."
  )
  expect tab.is_disabled("Place the breaks") and tab.count(css(".mistakes li")) == 0
}

fn with_acts(shortest: ActSeconds, longest: ActSeconds, dialogue: Str = "") -> Project {
  Project {
    sources: plain(start: "01:00:00:00", shots: pilot_edl, dialogue: dialogue).sources,
    plans: [Plan { ..one_break, shortest_act: shortest, longest_act: longest }],
  }
}

test "a break touches either end of a dissolve, and no nudge, drag or pin puts it between them" {
  tab = open_example(project: with_acts(299, 301))
  expect tab.count("Free break at 01:04:59:00") + tab.count("Free break at 01:05:01:00") == 1
  tab.press(".")
  expect cursor_time(tab) == "01:05:01:00"
  tab.press(",")
  expect tab.is_visible("Free break at 01:04:59:00, pinned")

  // The close-up is twenty seconds wide, so this drags the break by 0.8 seconds and then by 1.2.
  lane = css(".close-up .shots")
  width = tab.bounding_box(lane).width
  for (share, landing) in [(0.54, "01:04:59:00"), (0.56, "01:05:01:00")] {
    tab.point_at(lane, width / 2.0, 10.0)
    tab.pointer_down()
    tab.point_at(lane, width * share, 10.0)
    tab.pointer_up()
    expect tab.is_visible("Free break at {landing}, pinned")
  }

  expect look_at(tab, "01:05:00:00") == "01:05:00:00"
  expect tab.is_visible("A break can't go here, because this is inside a dissolve.")
  tab.click("Pin here")
  expect tab.is_visible("A break can't go there, because that's inside a dissolve.")
}

test "a pin that a new EDL has a dissolve over is reported" {
  tab = open_example(project: plain(start: "01:00:00:00").with_pin(Break { frame: 7500, tier: 0 }))
  tab.click("Edit the lists")
  drop_edl(tab)
  tab.click("Place the breaks")
  expect tab.has_text(css(".report"), "The pin at 01:05:00:00 is inside a dissolve.")
}

test "a report speaks of a dissolve just when one is in the way" {
  every_spacing = "in the way of every spacing that Free allows."
  two_breaks = Plan { ..one_break, breaks: 2, shortest_act: 100, longest_act: 300 }
  (project, words) = each(
    (with_acts(300, 300), "A dissolve is {every_spacing}"),
    (with_acts(300, 300, dialogue: "4:50 5:10 Hi"), "A dissolve is {every_spacing}"),
    (
      with_acts(299, 301, dialogue: "4:50 5:00 Hi\n5:00 5:10 Bye"),
      "A dissolve, along with speech or a protected scene, is {every_spacing}",
    ),
    (
      with_acts(299, 301, dialogue: "4:50 5:10 Hi"),
      "Speech and protected scenes are {every_spacing}",
    ),
    (
      with_acts(200, 400, dialogue: "4:50 5:10 Hi").with_pin(Break { frame: 7500, tier: 0 }),
      "The pin at 01:05:00:00 is inside a spoken line and a dissolve.",
    ),
    (
      with_acts(200, 400, dialogue: "1:00 5:00 Hi\n5:00 8:00 Bye"),
      "longer than the 6:40 that Free allows. A dissolve is in the way.",
    ),
    (
      with_acts(200, 400, dialogue: "1:00 8:00 Hi"),
      "longer than the 6:40 that Free allows. Protect",
    ),
    (
      with_acts(200, 400, dialogue: "5:00 6:50 Hi")
        .with_plan(0, two_breaks)
        .with_pin(Break { frame: 2500, tier: 0 }),
      "breaking at 01:01:40:00. A dissolve is in the way.",
    ),
  )
  tab = open_example(project: project)
  expect tab.has_text(css(".report"), words) and tab.is_disabled("Export")
}

test "dissolves are drawn on the Shots lane, and to scale in the close-up" {
  tab = open_example(project: with_acts(200, 400))
  expect tab.attribute(css(".timeline .shots .dissolves path"), "d")
    == "M7475 0H7525V100H7475ZM11225 0H11250V100H11225Z"
  expect look_at(tab, "1:05:00") == "01:05:00:00"
  expect tab.texts(css(".close-up .shots .clip")) == ["Shot 2", "Dissolve"]
  track = tab.bounding_box(css(".close-up .shots"))
  box = tab.bounding_box(css(".close-up .dissolves .clip"))
  expect [box.x - track.x, box.width].map(size => (size / track.width * 20.0).round()) == [9.0, 2.0]
}

test "an EDL and the lists' choices come back after a reload and from a copy, and are offered again" {
  set_time_limit(120s)
  sources = Sources {
    ..with_acts(200, 400, dialogue: "3:20 4:59 Hello").sources,
    music: "01:04:40:00 01:05:01:00 Waltz",
    origins: Origins { dialogue: :first_frame, music: :master },
  }

  tab = open_example(project: Project { ..plain(), sources })
  before = tab.texts(css("main"))
  saved = save_copy(tab)
  open_sample(tab)
  open_copy(tab, saved)
  expect tab.texts(css("main")) == before
  tab.reload()
  expect tab.texts(css("main")) == before
  expect Project.from_json(tab.stored(:local, "project") else "")?.sources == sources

  tab.click("Paste an episode")
  expect tab.value("Starts at") == "01:00:00:00"
  for (list, choice) in [
    ("Shot changes", "master"), ("Dialogue", "first_frame"), ("Music", "master"),
  ] {
    tab.click(role(:tab, list))
    expect tab.value("Times count from") == choice
  }
}
