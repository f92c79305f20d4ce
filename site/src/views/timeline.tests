import test_tabs { BrowserTab, css, wait }
import ../example {
  enter, example, feature, look_at, mastered, open_example, protect, scene_times, with_dissolves,
}
import ../rules/episode { Sources }
import ../rules/project { Project }
import ../rules/slow_clock { first_frame_of, timecode_of }
import ../rules/timecode { Rate }

with test_tabs

// Where each match begins and ends along a strip that stands for `seconds`.
fn extents(tab: BrowserTab, strip: Str, items: Str, seconds: F64) -> List<(F64, F64)> {
  track = tab.bounding_box(css(strip))
  tab.bounding_boxes(css("{strip} {items}")).map(
    box => (
      ((box.x - track.x) / track.width * seconds).round(),
      ((box.x + box.width - track.x) / track.width * seconds).round(),
    )
  )
}

fn path(tab: BrowserTab, lane: Str) -> Text {
  tab.attribute(css(".timeline .{lane} path"), "d") else ""
}

test "scenes, music, acts and breaks are drawn at their times" {
  tab = open_example()
  expect extents(tab, ".timeline .protected", ".clip", 600.0) == [(520.0, 560.0)]
  expect extents(tab, ".timeline .music", ".clip", 600.0) == [(280.0, 299.0), (410.0, 430.0)]
  expect extents(tab, "[data-plan='0']", ".act", 600.0) == [(0.0, 300.0), (300.0, 600.0)]
  expect extents(tab, "[data-plan='1']", ".handle", 600.0).map(((from, to)) => (from + to) / 2.0)
    == [150.0, 300.0, 450.0]
  expect extents(tab, ".timeline .ruler", "span", 600.0)[3].0 == 180.0
  expect tab.texts(css(".timeline .ruler span"))[3] == "3:00"
}

test "the viewing bar leaves a gap for each break's ads" {
  expect extents(open_example(), ".viewing-bar", "div", 690.0)
    == [(0.0, 150.0), (180.0, 330.0), (360.0, 510.0), (540.0, 690.0)]
}

test "shots, lines and pauses are plotted by frame, and counted" {
  sources = Sources {
    rate: :pal,
    length: "20",
    shots: "4\n9\n16",
    dialogue: "8 10",
    music: "15 18",
  }

  tab = open_example(project: Project { ..example, sources })
  expect tab.attribute(css(".timeline .shots svg"), "viewBox") == "0 0 500 100"
  expect path(tab, "shots") == "M100 100V0M225 100V0M400 100V0"
  expect path(tab, "dialogue") == "M200 0H250V100H200Z"

  // The cut inside the line is no pause, and the others score 81 and 75.
  expect path(tab, "pauses") == "M100 100V19M400 100V25"
  expect tab.texts(css(".timeline .lane-name small"))
    == ["4", "1", "1", "2", "1 × 20 s", "3 × 30 s"]
}

test "dissolves are drawn on the Shots lane, and to scale in the close-up" {
  tab = open_example(project: with_dissolves(200, 400))
  expect tab.attribute(css(".timeline .shots .dissolves path"), "d")
    == "M7475 0H7525V100H7475ZM11225 0H11250V100H11225Z"
  expect look_at(tab, "1:05:00") == "01:05:00:00"
  expect tab.texts(css(".close-up .shots .clip")) == ["Shot 2", "Dissolve"]
  track = tab.bounding_box(css(".close-up .shots"))
  box = tab.bounding_box(css(".close-up .dissolves .clip"))
  expect [box.x - track.x, box.width].map(size => (size / track.width * 20.0).round()) == [9.0, 2.0]
}

test "the ruler is the master's" {
  (rate, start, mark, place) = each(
    (Rate.pal, "10:00:00:00", "10:05:00", "left: 50%;"),
    (Rate.ntsc_drop, "00:59:30;00", "1:00:00", "left: 5.005%;"),  // Frame 900 of 17,982.
  )
  sources = Sources { ..mastered.sources, rate, start, shots: "" }
  tab = open_example(project: Project { ..mastered, sources })
  expect tab.attribute(css(".timeline .ruler span", text: mark), "style") == place
}

test "Go to takes 40:00 for a timecode, and seconds or a fraction by the clock" {
  tab = open_example(project: feature)
  expect ["40:00", "40:00.0", "0:40:00", "2400"].map(time => look_at(tab, time))
    == ["00:40:00:00", "00:39:57:14", "00:40:00:00", "00:39:57:14"]
}

test "Go to says why it can't, and keeps what was typed" {
  (typed, reason) = each(
    ("soon", "Write a time, as 12:30 or 00:12:30:00."),
    ("10:01", "That's after the episode ends."),
  )
  tab = open_example()
  enter(tab, "Go to", typed)
  expect tab.is_visible(reason)
    and tab.value("Go to") == typed
    and tab.is_visible("Break 1 on Heavy")
}

test "Go to takes the master's timecodes, and seconds from the first frame" {
  tab = open_example(project: mastered)
  expect look_at(tab, each("10:05:00", "10:05:00:00", "300", "10:05:00.0")) == "10:05:00:00"
}

test "Go to refuses a timecode before the start, and its hint is the master's" {
  (typed, reason) = each(
    ("5:00", "That's before the episode starts, at 10:00:00:00."),
    ("09:59:59:24", "That's before the episode starts, at 10:00:00:00."),
    ("soon", "Write a time, as 10:12:30 or 10:12:30:00."),
  )
  tab = open_example(project: mastered)
  expect look_at(tab, typed) == "10:02:30:00" and tab.is_visible(reason)
}

test "the first and the last timecode find their own frames too" {
  tab = open_example(project: mastered)
  expect look_at(tab, "10:09:59:24") == "10:09:59:24"
  enter(tab, "Go to", "10:00:00:00")
  expect tab.texts(css(".clocks dd")) == ["10:00:00:00", "00:00:00:00"]
  expect tab.texts(css(".burn-in .timecode")) == ["10:00:00:00"]
  tab.click("Pin here")
  expect tab.is_disabled("Undo")
  tab.click("Play")
  wait(1500ms)
  expect tab.texts(css(".burn-in .timecode"))[0].starts_with("10:00:01:")
}

test "in drop-frame, a typed time and the ruler's mark are at the first frame of their second" {
  sources = Sources { rate: :ntsc_drop, length: "01:00:00;00" }
  tab = open_example(project: Project { ..feature, sources })
  expect ["40:00", "41:00"].map(time => look_at(tab, time)) == ["00:40:00;00", "00:41:00;02"]

  // Frame 71,928 is two thirds of the hour's 107,892.
  expect tab.attribute(css(".timeline .ruler span", text: "40:00"), "style") == "left: 66.666%;"
}

test "at every rate, the ruler, Go to and a scene's fields all put a time at its timecode" {
  set_time_limit(120s)
  rate = Rate.all[each(0..Rate.all.size)]
  length = first_frame_of(3600, rate)
  sources = Sources { rate, length: timecode_of(length, rate) }
  tab = open_example(project: Project { ..feature, sources })
  for minutes in [5, 40, 55] {
    (mark, frame) = ("{minutes}:00", first_frame_of(minutes * 60, rate))
    style = tab.attribute(css(".timeline .ruler span:nth-child({minutes / 5 + 1})"), "style")
    percent = (style else "").replace("left: ", "").replace("%;", "").to_float() else -1.0
    expect (percent / 100.0 * F64(length) - F64(frame)).abs() < 1.1  // It's drawn to 0.001%.
    expect tab.texts(css(".timeline .ruler span"))[minutes / 5] == mark
    expect look_at(tab, mark) == timecode_of(frame, rate)
    protect(tab, "At {mark}", mark, "{minutes}:07")
    end = first_frame_of(minutes * 60 + 7, rate)
    expect scene_times(tab, "At {mark}") == "{timecode_of(frame, rate)} to {timecode_of(end, rate)}"
  }
}
