import test_tabs { BrowserTab, css, open_blank_tab }
import ../example {
  acts, cue_sheet_file, enter, example, mastered, open_copy, open_example, open_sample,
  playlist_file, save_copy, scene_times,
}
import ../rules/episode { Sources }
import ../rules/span { Span }

with test_tabs

test "the CSV has every plan's breaks, in both times" {
  tab = open_example()
  expect cue_sheet_file(tab).lines()[1..] == [
    "Light,1,00:05:00:00,300.000,00:05:00:00,300.000,00:05:20:00,320.000",
    "Heavy,1,00:02:30:00,150.000,00:02:30:00,150.000,00:03:00:00,180.000",
    "Heavy,2,00:05:00:00,300.000,00:05:30:00,330.000,00:06:00:00,360.000",
    "Heavy,3,00:07:30:00,450.000,00:08:30:00,510.000,00:09:00:00,540.000",
  ]
  expect tab.downloads()[0].name == "Pilot breaks.csv"
}

test "at 23.976 fps, the seconds are the clock's and not the timecode's" {
  sources = Sources { ..example.sources, rate: :ntsc_film, shots: "00:05:00:00" }
  tab = open_example(project: Project { ..example, sources })
  expect cue_sheet_file(tab).lines()[1]
    == "Light,1,00:05:00:00,300.300,00:05:00:00,300.300,00:05:20:00,320.320"
}

test "the playlist's acts cover every frame once" {
  playlist = json.parse(playlist_file(open_example()))
  heavy = playlist.at("plans").item(1)
  var found = List<List<Int>>()
  for act in heavy.at("acts").items() {
    found.push([
      act.at("first_frame").int(),
      act.at("last_frame").int(),
      act.at("viewing_frame").int(),
    ])
  }

  expect found == [[0, 3749, 0], [3750, 7499, 4500], [7500, 11_249, 9000], [11_250, 14_999, 13_500]]
  last = heavy.at("breaks").item(2)
  expect ["episode", "viewing", "resume"].map(time => last.at(time).at("frame").int())
    == [11_250, 12_750, 13_500]
}

test "nothing can be exported while the spacing is impossible" {
  tab = open_example()
  enter(tab, "Breaks of Heavy", "12")
  expect tab.is_disabled("Export")
}

test "a saved copy opens again, and any other file is refused" {
  tab = open_example()
  saved = save_copy(tab)
  open_sample(tab)
  expect tab.is_visible("Skerry Light, episode 1")

  open_copy(tab, "[]")
  expect tab.is_visible("That file isn't a project that this page saved.")
  open_copy(tab, saved)
  expect tab.is_visible("Pilot") and acts(tab, 1) == "2:30 2:30 2:30 2:30"
}

test "a saved copy with a line that can't be read opens once that's mended" {
  sources = Sources { ..example.sources, title: "Rough cut", shots: "soon" }
  saved = json.encode(Project { ..example, sources, scenes: [] })
  tab = open_example()
  open_copy(tab, saved)
  expect tab.is_visible("Pilot") and tab.is_disabled("Place the breaks")
  tab.type("List of shot changes", "5:00")
  tab.click("Place the breaks")
  expect tab.is_visible("Rough cut") and tab.count(css(".protected .clip")) == 0
}

test "a copy with a scene that ends days into the episode is refused" {
  sources = Sources { ..example.sources, title: "Damaged", rate: :film, shots: each("", "soon") }
  tab = open_example()
  open_copy(tab, json.encode(Project {
    ..example,
    sources,
    scenes: [Span { start: 0, end: 9_000_000 }],
  }))

  expect tab.is_visible("That file isn't a project that this page saved.")
  expect tab.is_visible("Pilot") and tab.is_disabled("Undo")
}

test "a copy with a scene past the end of a shortened episode still opens" {
  sources = Sources { ..example.sources, title: "Shorter", length: "8:00", shots: "" }
  tab = open_example()
  open_copy(tab, json.encode(Project { ..example, sources }))
  expect tab.is_visible("Shorter") and scene_times(tab, "Finale") == "00:08:40:00 to 00:09:20:00"
}

test "opening what's already open is no step" {
  tab = open_example()
  open_copy(tab, json.encode(Project { ..example, opening: 7 }))
  expect tab.is_disabled("Undo")
}

test "the exports' episode timecodes are the master's, and all else counts from zero" {
  tab = open_example(project: mastered)
  expect cue_sheet_file(tab).lines()[2]
    == "Free,2,10:05:00:00,300.000,00:05:30:00,330.000,00:06:00:00,360.000"
  playlist = json.parse(playlist_file(tab))
  expect playlist.at("start_timecode").text() == "10:00:00:00"
  expect playlist.at("length").at("timecode").text() == "00:10:00:00"
  expect playlist.at("plans").item(0).at("breaks").item(1).at("episode").at("frame").int() == 7500
}

test "a save from before there were starts opens at zero, and is exported as it was" {
  saved = `{"sources":{"title":"Pilot","rate":"pal","length":"10:00","shots":"2:00\n5:00\n5:40",`
    + `"dialogue":"1:50 1:59 Hello.","music":"4:40 4:59 Waltz"},`
    + `"plans":[{"name":"Light","breaks":2,"ad_seconds":20,"shortest_act":60,"longest_act":400}],`
    + `"scenes":[{"start":13000,"end":14000,"label":"Finale"}],"pins":[{"frame":3000,"tier":0}],`
    + `"breaks":[{"frame":3000,"tier":0},{"frame":8501,"tier":0}],"opening":0}`
  tab = open_blank_tab()
  tab.store(:local, "project", saved)
  tab.visit("/")
  expect scene_times(tab, "Finale") == "00:08:40:00 to 00:09:20:00"
  expect tab.is_visible("Light break at 00:02:00:00, pinned")
  expect cue_sheet_file(tab).lines()[1..] == [
    "Light,1,00:02:00:00,120.000,00:02:00:00,120.000,00:02:20:00,140.000",
    "Light,2,00:05:40:01,340.040,00:06:00:01,360.040,00:06:20:01,380.040",
  ]
  expect json.parse(playlist_file(tab)).at("start_timecode").text() == "00:00:00:00"
}
