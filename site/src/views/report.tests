import test_tabs { BrowserTab, css }
import ../example {
  acts, drop_edl, enter, example, mastered, one_break, open_example, plain, with_dissolves,
}
import ../rules/episode { Sources }
import ../rules/placement { Break }
import ../rules/plan { Plan }
import ../rules/project { Project }
import ../rules/span { Span }

with test_tabs

fn reports(tab: BrowserTab, words: Str) -> Bool {
  tab.has_text(css(".report"), "This spacing is impossible. {words}")
    and tab.count(css(".act")) == 0
}

test "acts that can't add up to the episode are reported, and can be fitted to it" {
  (field, typed, words) = each(
    (
      "Shortest act of Heavy",
      "2:31",
      "Heavy's 4 acts of at least 2:31 come to 10:04, but the episode is only 10:00.",
    ),
    (
      "Longest act of Heavy",
      "2:29",
      "Heavy's 4 acts of at most 2:29 come to 9:56, but the episode is 10:00.",
    ),
  )
  tab = open_example()
  enter(tab, field, typed)
  expect reports(tab, words)
  tab.click("Fit the acts to this episode")
  expect tab.value("Shortest act of Heavy") == "1:15"
    and tab.value("Longest act of Heavy") == "3:46"
  expect acts(tab, 1) == "2:30 2:30 2:30 2:30" and tab.count(css(".report")) == 0
}

test "plans that can't share their breaks are named" {
  tab = open_example()
  enter(tab, "Breaks of Heavy", "2")
  enter(tab, "Shortest act of Light", "4:30")
  expect reports(tab, "Light and Heavy can each be spaced, but not while they share their breaks.")
  enter(tab, "Breaks of Light", "3")
  expect reports(tab, "Light has more breaks than Heavy, which has to include them all.")
}

test "a fourth plan that can't share its breaks is named" {
  tab = open_example()
  tab.click("Add a heavier plan")
  tab.click("Add a heavier plan")
  enter(tab, "Shortest act of Light", "4:30")
  enter(tab, "Breaks of Plan 4", "4")
  enter(tab, "Shortest act of Plan 4", "1:55")
  expect reports(tab, "Light and Plan 4 can each be spaced, but not while they share their breaks.")
  enter(tab, "Breaks of Plan 4", "3")
  expect reports(tab, "Plan 3 has more breaks than Plan 4, which has to include them all.")
}

test "an episode that's a frame too long isn't said to be just as long as its acts" {
  sources = Sources { ..example.sources, length: "00:13:20:01" }
  expect reports(
    open_example(project: Project { ..example, sources }),
    "Light's 2 acts of at most 6:40 come to 13:20, but the episode is 13:21.",
  )
}

test "a pin that no spacing allows is named with its own plan" {
  tab = open_example(project: Project { ..example, pins: [Break { frame: 750, tier: 1 }] })
  expect reports(tab, "No spacing works with Heavy breaking at 00:00:30:00.")
}

test "a protected scene that's in the way is reported" {
  tab = open_example(project: Project { ..example, scenes: [Span { start: 250, end: 6275 }] })
  expect reports(
    tab,
    "Nothing from 00:00:10:00 to 00:04:11:00 can take a break, and that's longer than the 4:00 that Heavy allows.",
  )
  expect tab.count(css(".at-fault .clip")) == 1

  other = open_example(project: Project { ..example, scenes: [Span { start: 4900, end: 10_100 }] })
  expect reports(
    other,
    "Speech and protected scenes are in the way of every spacing that Light allows.",
  )
}

test "pins that clash are named, and either can be let go" {
  pins = [3000, 3750, 11_250].map(frame => Break { frame, tier: 1 })
  tab = open_example(project: Project { ..example, pins })
  expect reports(tab, "No spacing works with breaks at 00:02:00:00 and 00:02:30:00 together.")
  tab.click("Unpin 00:02:30:00")
  expect acts(tab, 1) == "2:00 3:00 2:30 2:30"
}

test "a pin that can't be a break says why" {
  (frame, words) = each(
    (5000, "The pin at 00:03:20:00 is inside a spoken line."),
    (13_500, "The pin at 00:09:00:00 is inside the protected scene “Finale”."),
    (15_000, "The pin at 00:10:00:00 is not inside the episode."),
    (1500, "No spacing works with Light breaking at 00:01:00:00."),
  )
  expect reports(
    open_example(project: Project { ..example, pins: [Break { frame, tier: 0 }] }),
    words,
  )
}

test "a report that comes or goes as a field is left doesn't move a button from under the press" {
  (before, typed, reports_after) = each(("1:00", "7", 1), ("7", "1:00", 0))
  tab = open_example()
  enter(tab, "Shortest act of Heavy", before)
  tab.type("Shortest act of Heavy", typed)
  top = tab.bounding_box(css(".preview")).y
  tab.point_at("Play", 10.0, 10.0)
  tab.pointer_down()
  expect tab.bounding_box(css(".preview")).y == top
  tab.pointer_up()
  expect tab.is_visible("Stop") and tab.count(css(".report")) == reports_after
}

test "a report names the master's timecodes" {
  tab = open_example(project: mastered.with_pin(Break { frame: 750, tier: 0 }))
  expect tab.has_text(css(".report"), "No spacing works with Free breaking at 10:00:30:00.")
  expect tab.is_visible("Unpin 10:00:30:00")
}

test "a pin that a new EDL has a dissolve over is reported" {
  tab = open_example(project: plain(start: "01:00:00:00").with_pin(Break { frame: 7500, tier: 0 }))
  tab.click("Edit the lists")
  drop_edl(tab)
  tab.click("Place the breaks")
  expect tab.has_text(css(".report"), "The pin at 01:05:00:00 is inside a dissolve.")
}

test "a report speaks of a dissolve just when one is in the way" {
  every_spacing = "in the way of every spacing that Free allows."
  two_breaks = Plan { ..one_break, breaks: 2, shortest_act: 100, longest_act: 300 }
  (project, words) = each(
    (with_dissolves(300, 300), "A dissolve is {every_spacing}"),
    (with_dissolves(300, 300, dialogue: "4:50 5:10 Hi"), "A dissolve is {every_spacing}"),
    (
      with_dissolves(299, 301, dialogue: "4:50 5:00 Hi\n5:00 5:10 Bye"),
      "A dissolve, along with speech or a protected scene, is {every_spacing}",
    ),
    (
      with_dissolves(299, 301, dialogue: "4:50 5:10 Hi"),
      "Speech and protected scenes are {every_spacing}",
    ),
    (
      with_dissolves(200, 400, dialogue: "4:50 5:10 Hi").with_pin(Break { frame: 7500, tier: 0 }),
      "The pin at 01:05:00:00 is inside a spoken line and a dissolve.",
    ),
    (
      with_dissolves(200, 400, dialogue: "1:00 5:00 Hi\n5:00 8:00 Bye"),
      "longer than the 6:40 that Free allows. A dissolve is in the way.",
    ),
    (
      with_dissolves(200, 400, dialogue: "1:00 8:00 Hi"),
      "longer than the 6:40 that Free allows. Protect",
    ),
    (
      with_dissolves(200, 400, dialogue: "5:00 6:50 Hi")
        .with_plan(0, two_breaks)
        .with_pin(Break { frame: 2500, tier: 0 }),
      "breaking at 01:01:40:00. A dissolve is in the way.",
    ),
  )
  tab = open_example(project: project)
  expect tab.has_text(css(".report"), words) and tab.is_disabled("Export")
}
