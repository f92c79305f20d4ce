// The cue sheet and the playlist, then the cue points, and then saved copies.
import json
import test_tabs { BrowserTab, css, open_blank_tab, role }
import ../example {
  acts, cue_points_file, cue_sheet_file, enter, example, look_at, mastered, one_break, open_copy,
  open_example, open_sample, pilot_edl, plain, playlist_file, protect, save_copy, scene_times,
}
import ../rules/episode { Sources }
import ../rules/placement { Break }
import ../rules/plan { Plan }
import ../rules/project { Project }
import ../rules/span { Span }

with test_tabs

test "the CSV has every plan's breaks, in both times" {
  tab = open_example()
  expect cue_sheet_file(tab).lines()[1..] == [
    "Light,1,00:05:00:00,300.000,00:05:00:00,300.000,00:05:20:00,320.000",
    "Heavy,1,00:02:30:00,150.000,00:02:30:00,150.000,00:03:00:00,180.000",
    "Heavy,2,00:05:00:00,300.000,00:05:30:00,330.000,00:06:00:00,360.000",
    "Heavy,3,00:07:30:00,450.000,00:08:30:00,510.000,00:09:00:00,540.000",
  ]
  expect tab.downloads()[0].name == "Pilot breaks.csv"
}

test "at 23.976 fps, the seconds are the clock's and not the timecode's" {
  sources = Sources { ..example.sources, rate: :ntsc_film, shots: "00:05:00:00" }
  tab = open_example(project: Project { ..example, sources })
  expect cue_sheet_file(tab).lines()[1]
    == "Light,1,00:05:00:00,300.300,00:05:00:00,300.300,00:05:20:00,320.320"
}

test "the playlist's acts cover every frame once" {
  playlist = json.parse(playlist_file(open_example()))
  heavy = playlist.at("plans").item(1)
  var found = List<List<Int>>()
  for act in heavy.at("acts").items() {
    found.push([
      act.at("first_frame").int(),
      act.at("last_frame").int(),
      act.at("viewing_frame").int(),
    ])
  }

  expect found == [[0, 3749, 0], [3750, 7499, 4500], [7500, 11_249, 9000], [11_250, 14_999, 13_500]]
  last = heavy.at("breaks").item(2)
  expect ["episode", "viewing", "resume"].map(time => last.at(time).at("frame").int())
    == [11_250, 12_750, 13_500]
}

test "nothing can be exported while the spacing is impossible" {
  tab = open_example()
  enter(tab, "Breaks of Heavy", "12")
  expect tab.is_disabled("Export")
}

test "the exports' episode timecodes are the master's, and all else counts from zero" {
  tab = open_example(project: mastered)
  expect cue_sheet_file(tab).lines()[2]
    == "Free,2,10:05:00:00,300.000,00:05:30:00,330.000,00:06:00:00,360.000"
  playlist = json.parse(playlist_file(tab))
  expect playlist.at("start_timecode").text() == "10:00:00:00"
  expect playlist.at("length").at("timecode").text() == "00:10:00:00"
  expect playlist.at("plans").item(0).at("breaks").item(1).at("episode").at("frame").int() == 7500
}

test "in drop-frame, a break is at its master's timecode, and its viewing time counts from zero" {
  sources = Sources {
    ..mastered.sources,
    rate: :ntsc_drop,
    start: "00:59:30;00",
    shots: "01:05:00;02",
  }

  tab = open_example(project: Project { sources, plans: [one_break] })
  expect tab.texts(css(".burn-in .timecode")) == ["01:04:59;29", "01:05:00;02"]

  // The CSV has quotes wherever a spreadsheet might split a row at its semicolons.
  expect cue_sheet_file(tab).lines()[1].replace("\"", "")
    == "Free,1,01:05:00;02,330.063,00:05:30;02,330.063,00:06:00;04,360.093"
}

const two_plans = Project {
  sources: plain(shots: "00:02:30:12\n00:05:00:13\n00:07:30:00").sources,
  plans: example.plans,
}

const two_lines = "Light: 301\nHeavy: 150,301,450\n"

// Opens a project, and pins its breaks as the editor would.
fn open_pinned(project: Project, timecodes: [Text]) -> BrowserTab {
  tab = open_example(project: project)
  for timecode in timecodes {
    expect look_at(tab, timecode) == timecode
    tab.click("Pin here")
  }

  tab
}

test "the ad server's file has a line of cue points for each plan, and is named after the episode" {
  tab = open_example(project: two_plans)
  tab.click("Export")
  expect tab.texts(role(:menuitem))
    == ["Cue sheet (CSV)", "Playlist (JSON)", "Cue points (whole seconds)"]
  tab.click("Cue points (whole seconds)")
  expect tab.downloads().map(file => file.name) == ["Pilot cue points.txt"]
  expect tab.downloads()[0].body == two_lines.bytes
}

test "cue points count from the first frame, and leave the ads out" {
  sources = Sources { ..mastered.sources, shots: "10:02:30:12\n10:05:00:13\n10:07:30:00" }
  tab = open_example(project: Project { ..two_plans, sources })
  expect cue_points_file(tab) == two_lines
  enter(tab, "Ad seconds of Heavy", "120")
  expect tab.is_visible("6:00 of ads") and cue_points_file(tab) == two_lines
}

test "halfway goes to the earlier second, and the file follows a nudge and Undo" {
  tab = open_pinned(plain(rate: :film), ["00:05:00:12"])
  expect cue_points_file(tab) == "Free: 300\n"
  tab.click("Move a frame later")
  expect cue_points_file(tab) == "Free: 301\n"
  tab.click("Undo")
  expect cue_points_file(tab) == "Free: 300\n"
}

test "at 23.976 fps, cue points are by the clock and not the timecode" {
  sources = plain(rate: :ntsc_film, length: "00:44:00:00", start: "01:00:00:00").sources
  plans = [Plan { ..one_break, breaks: 3, shortest_act: 300, longest_act: 900 }]
  pins = [11, 22, 33].map(minutes => Break { frame: minutes * 60 * 24, tier: 0 })
  tab = open_example(project: Project { sources, plans, pins })
  expect tab.is_visible("Free break at 01:22:00:00, pinned")
  expect cue_points_file(tab) == "Free: 661,1321,1982\n"
}

test "a cue point is rounded from the exact time, and not from the cue sheet's" {
  tab = open_pinned(plain(rate: :ntsc), ["00:05:00:06"])
  expect cue_sheet_file(tab).lines()[1].starts_with("Free,1,00:05:00:06,300.500,")
  expect cue_points_file(tab) == "Free: 301\n"
}

test "in drop-frame, a cue point counts from the first frame too" {
  tab = open_pinned(plain(rate: :ntsc_drop, start: "00:59:30;00"), ["01:05:00;02"])
  expect cue_points_file(tab) == "Free: 330\n"
}

test "exporting cue points changes nothing, and there are none while the spacing is impossible" {
  tab = open_example(project: two_plans)
  (sheet, playlist) = (cue_sheet_file(tab), playlist_file(tab))
  expect cue_points_file(tab) == two_lines
  expect cue_sheet_file(tab) == sheet and playlist_file(tab) == playlist
  expect sheet.lines()[1].starts_with("Light,1,00:05:00:13,300.520,")
  expect tab.count(css(".handle")) == 4 and tab.count(css(".handle[aria-label$=pinned]")) == 0
  expect tab.is_disabled("Undo")

  enter(tab, "Shortest act of Heavy", "3:00")
  expect tab.has_text(css(".report"), "Heavy's 4 acts of at least 3:00 come to 12:00")
  expect tab.is_disabled("Export") and not tab.is_visible("Cue points (whole seconds)")
}

test "the server never stops inside a line, a scene or a dissolve that a break only touches" {
  edl = pilot_edl.replace("D    050", "D    030")  // It runs from 4:59 to 5:00.2.
  project = each(
    plain(dialogue: "4:58 5:00.2 Goodbye."),
    Project { ..plain(), scenes: [Span { start: 7000, end: 7505, label: "Vigil" }] },
    plain(start: "01:00:00:00", shots: edl),
  )
  tab = open_example(project: project.with_pin(Break { frame: 7505, tier: 0 }))
  expect cue_points_file(tab) == "Free: 301\n"
}

test "the editor is told which breaks didn't get their nearest second, and only those" {
  tab = open_example(project: two_plans)
  expect cue_points_file(tab) == two_lines and not tab.screen().contains("the nearest second")
  protect(tab, "Vigil", "2:20", "00:02:30:12")
  protect(tab, "Wake", "00:05:00:13", "5:10")
  expect cue_points_file(tab) == "Light: 300\nHeavy: 151,300,450\n"
  expect tab.is_visible(
    "At 00:02:30:12 and 00:05:00:13, the nearest second is inside speech, a dissolve or a "
      + "protected scene. So the cue point is the second on the break's other side."
  )
}

test "music doesn't move a cue point" {
  sources = Sources { ..two_plans.sources, music: "5:00.6 5:30 Waltz" }
  expect cue_points_file(open_example(project: Project { ..two_plans, sources })) == two_lines
}

test "a break with no clear second is named, and there's no file until it's moved" {
  dialogue = "10:04:58 10:05:00.2 Goodbye.\n10:05:00.8 10:05:03 Wait!"
  sources = Sources { ..mastered.sources, shots: "", dialogue }
  tab = open_pinned(Project { ..plain(), sources }, ["10:05:00:20"])
  expect cue_points_file(tab) == "" and tab.downloads().is_empty()
  expect tab.is_visible(
    "The break at 10:05:00:20 has no cue point, since the whole second on each side is inside "
      + "speech, a dissolve or a protected scene. Move it to a longer pause."
  )
  expect cue_sheet_file(tab).lines()[1].starts_with("Free,1,10:05:00:20,300.800,")
  tab.click("Move a frame later")
  expect cue_points_file(tab) == "Free: 303\n"
}

test "two breaks that would share a second are named, and there's no file" {
  plans = [Plan { ..one_break, breaks: 2, shortest_act: 1 }]
  scenes = [Span { start: 7000, end: 7505, label: "Vigil" }]
  pins = [7505, 7530].map(frame => Break { frame, tier: 0 })
  tab = open_example(project: Project { ..plain(), plans, scenes, pins })
  expect cue_points_file(tab) == "" and tab.downloads().is_empty()
  expect tab.is_visible(
    "The breaks at 00:05:00:05 and 00:05:01:05 would have the same cue point. "
      + "Move them further apart."
  )
}

test "a saved copy opens again, and any other file is refused" {
  tab = open_example()
  saved = save_copy(tab)
  open_sample(tab)
  expect tab.is_visible("Skerry Light, episode 1")

  open_copy(tab, "[]")
  expect tab.is_visible("That file isn't a project that this page saved.")
  open_copy(tab, saved)
  expect tab.is_visible("Pilot") and acts(tab, 1) == "2:30 2:30 2:30 2:30"
}

test "a saved copy with a line that can't be read opens once that's mended" {
  sources = Sources { ..example.sources, title: "Rough cut", shots: "soon" }
  saved = json.encode(Project { ..example, sources, scenes: [] })
  tab = open_example()
  open_copy(tab, saved)
  expect tab.is_visible("Pilot") and tab.is_disabled("Place the breaks")
  tab.type("List of shot changes", "5:00")
  tab.click("Place the breaks")
  expect tab.is_visible("Rough cut") and tab.count(css(".protected .clip")) == 0
}

test "a copy with a scene that ends days into the episode is refused" {
  sources = Sources { ..example.sources, title: "Damaged", rate: :film, shots: each("", "soon") }
  tab = open_example()
  open_copy(tab, json.encode(Project {
    ..example,
    sources,
    scenes: [Span { start: 0, end: 9_000_000 }],
  }))

  expect tab.is_visible("That file isn't a project that this page saved.")
  expect tab.is_visible("Pilot") and tab.is_disabled("Undo")
}

test "a copy with a scene past the end of a shortened episode still opens" {
  sources = Sources { ..example.sources, title: "Shorter", length: "8:00", shots: "" }
  tab = open_example()
  open_copy(tab, json.encode(Project { ..example, sources }))
  expect tab.is_visible("Shorter") and scene_times(tab, "Finale") == "00:08:40:00 to 00:09:20:00"
}

test "opening what's already open is no step" {
  tab = open_example()
  open_copy(tab, json.encode(Project { ..example, opening: 7 }))
  expect tab.is_disabled("Undo")
}

test "a save from before there were starts opens at zero, and is exported as it was" {
  saved = `{"sources":{"title":"Pilot","rate":"pal","length":"10:00","shots":"2:00\n5:00\n5:40",`
    + `"dialogue":"1:50 1:59 Hello.","music":"4:40 4:59 Waltz"},`
    + `"plans":[{"name":"Light","breaks":2,"ad_seconds":20,"shortest_act":60,"longest_act":400}],`
    + `"scenes":[{"start":13000,"end":14000,"label":"Finale"}],"pins":[{"frame":3000,"tier":0}],`
    + `"breaks":[{"frame":3000,"tier":0},{"frame":8501,"tier":0}],"opening":0}`
  tab = open_blank_tab()
  tab.store(:local, "project", saved)
  tab.visit("/")
  expect scene_times(tab, "Finale") == "00:08:40:00 to 00:09:20:00"
  expect tab.is_visible("Light break at 00:02:00:00, pinned")
  expect cue_sheet_file(tab).lines()[1..] == [
    "Light,1,00:02:00:00,120.000,00:02:00:00,120.000,00:02:20:00,140.000",
    "Light,2,00:05:40:01,340.040,00:06:00:01,360.040,00:06:20:01,380.040",
  ]
  expect json.parse(playlist_file(tab)).at("start_timecode").text() == "00:00:00:00"
}
