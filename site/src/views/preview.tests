import test_tabs { css }
import ../example { enter, example, mastered, open_example, plain }
import ../rules/episode { Sources }
import ../rules/placement { Break }
import ../rules/project { Project }

with test_tabs

test "the preview shows the frames, the lines and the score on either side of a break" {
  tab = open_example()
  expect tab.is_visible("Break 1 on Heavy")
  expect tab.texts(css(".burn-in span")) == ["Shot 3", "00:02:29:24", "Shot 4", "00:02:30:00"]
  expect tab.texts(css("figcaption")) == ["Last line Who's there?", "Next line Only me."]
  expect tab.texts(css(".score p")) == [
    "67 out of 100",
    "On a shot change 30/30",
    "3.0 s quiet before 12/25",
    "2.0 s quiet after 10/20",
    "No music 15/25",
  ]
}

test "the close-up draws ten seconds on each side, to scale" {
  tab = open_example()
  expect tab.texts(css(".close-up .clip")) == ["Shot 3", "Shot 4", "Who's there?", "Only me."]
  track = tab.bounding_box(css(".close-up .dialogue"))
  seconds = tab.bounding_boxes(css(".close-up .dialogue .clip")).map(
    box => (
      ((box.x - track.x) / track.width * 20.0).round(),
      (box.width / track.width * 20.0).round(),
    )
  )
  expect seconds == [(4.0, 3.0), (12.0, 3.0)]
}

test "a shared break has a different viewing time on each plan" {
  tab = open_example()
  tab.click("Heavy break at 00:05:00:00")
  expect tab.is_visible("Break 2 on Heavy") and tab.texts(css(".slate strong")) == ["0:30"]
  expect tab.texts(css(".clocks dd")) == ["00:05:00:00", "00:05:30:00"]
  tab.click("Light break at 00:05:00:00")
  expect tab.is_visible("Break 1 on Light") and tab.texts(css(".slate strong")) == ["0:20"]
  expect tab.texts(css(".clocks dd")) == ["00:05:00:00", "00:05:00:00"]
}

test "episode timecodes are the master's, and viewing times and lengths count from zero" {
  tab = open_example(project: mastered)
  tab.click("Free break at 10:05:00:00")
  expect tab.texts(css(".clocks dd")) == ["10:05:00:00", "00:05:30:00"]
  expect tab.texts(css(".burn-in .timecode")) == ["10:04:59:24", "10:05:00:00"]
  expect tab.texts(css(".cue-sheet tbody tr:nth-child(2) td"))[1..4]
    == ["10:05:00:00", "00:05:30:00", "00:06:00:00"]
  expect tab.is_visible("00:10:00:00 at 25 fps")
}

test "a row of the cue sheet goes to its break" {
  tab = open_example()
  tab.click(css(".row-link", text: "00:07:30:00"))
  expect tab.is_visible("Break 3 on Heavy")
}

test "lines that touch the break are the ones that are quoted" {
  sources = Sources { ..example.sources, dialogue: "1 2 A\n2:28 2:30 B\n2:30 2:32 C\n4:00 4:01 D" }
  tab = open_example(project: Project { ..example, sources }.with_pin(Break {
    frame: 3750,
    tier: 1,
  }))

  expect tab.texts(css("figcaption")) == ["Last line B", "Next line C"]
  expect tab.texts(css(".subtitle")) == ["B", "C"]
}

test "the page keeps its height as the cursor moves, so that nothing jumps under the pointer" {
  tab = open_example()
  height = tab.bounding_box(css(".preview")).height
  for time in ["0:01", "3:20", "4:50", "8:35", "9:00", "10:00"] {
    enter(tab, "Go to", time)
    expect tab.bounding_box(css(".preview")).height == height
  }
}

test "WebVTT's escapes show as their characters, and SRT has none" {
  (dialogue, shown) = each(
    (
      "WEBVTT\n\n04:50.000 --> 04:55.000\n<i>Tom &amp; Jerry &lt;3 &amp;lt;</i>",
      "Tom & Jerry <3 &lt;",
    ),
    ("1\n00:04:50,000 --> 00:04:55,000\nTom &amp; Jerry", "Tom &amp; Jerry"),
  )
  tab = open_example(project: plain(shots: "5:00", dialogue: dialogue))
  expect tab.texts(css("figcaption"))[0] == "Last line {shown}"
}
