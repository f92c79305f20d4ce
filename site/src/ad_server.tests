// Exporting cue points in whole seconds.
import test_tabs { BrowserTab, css, role }
import ./example {
  cue_points_file, cue_sheet_file, enter, example, look_at, mastered, one_break, open_example,
  pilot_edl, plain, playlist_file, protect,
}
import ./rules/episode { Sources }
import ./rules/placement { Break }
import ./rules/plan { Plan }
import ./rules/project { Project }
import ./rules/span { Span }
import ./rules/timecode { Rate }

with test_tabs

const two_plans = Project {
  sources: plain(shots: "00:02:30:12\n00:05:00:13\n00:07:30:00").sources,
  plans: example.plans,
}

const two_lines = "Light: 301\nHeavy: 150,301,450\n"

// Opens a project, and pins its breaks as the editor would.
fn open_pinned(project: Project, timecodes: [Text]) -> BrowserTab {
  tab = open_example(project: project)
  for timecode in timecodes {
    expect look_at(tab, timecode) == timecode
    tab.click("Pin here")
  }

  tab
}

test "the file has a line of cue points for each plan, and is named after the episode" {
  tab = open_example(project: two_plans)
  tab.click("Export")
  expect tab.texts(role(:menuitem))
    == ["Cue sheet (CSV)", "Playlist (JSON)", "Cue points (whole seconds)"]
  tab.click("Cue points (whole seconds)")
  expect tab.downloads().map(file => file.name) == ["Pilot cue points.txt"]
  expect tab.downloads()[0].body == two_lines.bytes
}

test "cue points count from the first frame, and leave the ads out" {
  sources = Sources { ..mastered.sources, shots: "10:02:30:12\n10:05:00:13\n10:07:30:00" }
  tab = open_example(project: Project { ..two_plans, sources })
  expect cue_points_file(tab) == two_lines
  enter(tab, "Ad seconds of Heavy", "120")
  expect tab.is_visible("6:00 of ads") and cue_points_file(tab) == two_lines
}

test "halfway goes to the earlier second, and the file follows a nudge and Undo" {
  tab = open_pinned(plain(rate: :film), ["00:05:00:12"])
  expect cue_points_file(tab) == "Free: 300\n"
  tab.click("Move a frame later")
  expect cue_points_file(tab) == "Free: 301\n"
  tab.click("Undo")
  expect cue_points_file(tab) == "Free: 300\n"
}

test "at 23.976 fps, cue points are by the clock and not the timecode" {
  sources = plain(rate: :ntsc_film, length: "00:44:00:00", start: "01:00:00:00").sources
  plans = [Plan { ..one_break, breaks: 3, shortest_act: 300, longest_act: 900 }]
  pins = [11, 22, 33].map(minutes => Break { frame: minutes * 60 * 24, tier: 0 })
  tab = open_example(project: Project { sources, plans, pins })
  expect tab.is_visible("Free break at 01:22:00:00, pinned")
  expect cue_points_file(tab) == "Free: 661,1321,1982\n"
}

test "a cue point is rounded from the exact time, and not from the cue sheet's" {
  tab = open_pinned(plain(rate: :ntsc), ["00:05:00:06"])
  expect cue_sheet_file(tab).lines()[1].starts_with("Free,1,00:05:00:06,300.500,")
  expect cue_points_file(tab) == "Free: 301\n"
}

test "in drop-frame, a cue point counts from the first frame too" {
  tab = open_pinned(plain(rate: :ntsc_drop, start: "00:59:30;00"), ["01:05:00;02"])
  expect cue_points_file(tab) == "Free: 330\n"
}

test "exporting cue points changes nothing, and there are none while the spacing is impossible" {
  tab = open_example(project: two_plans)
  (sheet, playlist) = (cue_sheet_file(tab), playlist_file(tab))
  expect cue_points_file(tab) == two_lines
  expect cue_sheet_file(tab) == sheet and playlist_file(tab) == playlist
  expect sheet.lines()[1].starts_with("Light,1,00:05:00:13,300.520,")
  expect tab.count(css(".handle")) == 4 and tab.count(css(".handle[aria-label$=pinned]")) == 0
  expect tab.is_disabled("Undo")

  enter(tab, "Shortest act of Heavy", "3:00")
  expect tab.has_text(css(".report"), "Heavy's 4 acts of at least 3:00 come to 12:00")
  expect tab.is_disabled("Export") and not tab.is_visible("Cue points (whole seconds)")
}

test "the server never stops inside a line, a scene or a dissolve that a break only touches" {
  edl = pilot_edl.replace("D    050", "D    030")  // It runs from 4:59 to 5:00.2.
  project = each(
    plain(dialogue: "4:58 5:00.2 Goodbye."),
    Project { ..plain(), scenes: [Span { start: 7000, end: 7505, label: "Vigil" }] },
    plain(start: "01:00:00:00", shots: edl),
  )
  tab = open_example(project: project.with_pin(Break { frame: 7505, tier: 0 }))
  expect cue_points_file(tab) == "Free: 301\n"
}

test "the editor is told which breaks didn't get their nearest second, and only those" {
  tab = open_example(project: two_plans)
  expect cue_points_file(tab) == two_lines and not tab.screen().contains("the nearest second")
  protect(tab, "Vigil", "2:20", "00:02:30:12")
  protect(tab, "Wake", "00:05:00:13", "5:10")
  expect cue_points_file(tab) == "Light: 300\nHeavy: 151,300,450\n"
  expect tab.is_visible(
    "At 00:02:30:12 and 00:05:00:13, the nearest second is inside speech, a dissolve or a "
      + "protected scene. So the cue point is the second on the break's other side."
  )
}

test "music doesn't move a cue point" {
  sources = Sources { ..two_plans.sources, music: "5:00.6 5:30 Waltz" }
  expect cue_points_file(open_example(project: Project { ..two_plans, sources })) == two_lines
}

test "a break with no clear second is named, and there's no file until it's moved" {
  dialogue = "10:04:58 10:05:00.2 Goodbye.\n10:05:00.8 10:05:03 Wait!"
  sources = Sources { ..mastered.sources, shots: "", dialogue }
  tab = open_pinned(Project { ..plain(), sources }, ["10:05:00:20"])
  expect cue_points_file(tab) == "" and tab.downloads().is_empty()
  expect tab.is_visible(
    "The break at 10:05:00:20 has no cue point, since the whole second on each side is inside "
      + "speech, a dissolve or a protected scene. Move it to a longer pause."
  )
  expect cue_sheet_file(tab).lines()[1].starts_with("Free,1,10:05:00:20,300.800,")
  tab.click("Move a frame later")
  expect cue_points_file(tab) == "Free: 303\n"
}

test "two breaks that would share a second are named, and there's no file" {
  plans = [Plan { ..one_break, breaks: 2, shortest_act: 1 }]
  scenes = [Span { start: 7000, end: 7505, label: "Vigil" }]
  pins = [7505, 7530].map(frame => Break { frame, tier: 0 })
  tab = open_example(project: Project { ..plain(), plans, scenes, pins })
  expect cue_points_file(tab) == "" and tab.downloads().is_empty()
  expect tab.is_visible(
    "The breaks at 00:05:00:05 and 00:05:01:05 would have the same cue point. "
      + "Move them further apart."
  )
}

test "the help mentions cue points" {
  tab = open_example()
  tab.click("How it works")
  expect tab.has_text(css(".help"), "Cue points are for the ad server")
}

// The better cut, at 5:00.48, is in a pause that has no whole second.
fn two_cuts(dialogue: Str) -> Project { plain(shots: "300.48\n360.2", dialogue: dialogue) }

test "the page picks a break that has a cue point, but leaves one that was put elsewhere" {
  tab = open_example(project: two_cuts("3:00 5:00.2 A\n5:00.8 6:00 B\n6:00.4 7:00 C"))
  expect tab.is_visible("Free break at 00:06:00:05") and cue_points_file(tab) == "Free: 360\n"
  tab.click("Move to the previous pause")
  expect tab.is_visible("Free break at 00:05:00:12, pinned")
  tab.click("Unpin")
  enter(tab, "Longest act of Free", "6:30")
  expect cue_points_file(tab) == ""
  expect tab.is_visible("Free break at 00:05:00:12") and tab.downloads().size == 1
  tab.click("Choose again")
  expect tab.is_visible("Free break at 00:06:00:05")
}

test "if no break could have a cue point, one is placed anyway, and only that file is refused" {
  tab = open_example(project: two_cuts("3:00 5:00.2 A\n5:00.8 7:00 B"))
  expect cue_points_file(tab) == "" and tab.has_text(css("body"), "00:05:00:12 has no cue point")
  expect cue_sheet_file(tab).lines()[1].starts_with("Free,1,00:05:00:12,")
  expect playlist_file(tab).contains("00:05:00:12") and tab.downloads().size == 2
}
