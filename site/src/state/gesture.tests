import json
import test_tabs { BrowserTab, css, open_tab }
import ../example { acts, cursor_time, example, open_example }

with test_tabs

const heavy_lane = "[data-plan='1']"

fn x_of(tab: BrowserTab, lane: Str, seconds: F64) -> F64 {
  tab.bounding_box(css(lane)).width * seconds / 600.0
}

fn point(tab: BrowserTab, lane: Str, seconds: F64) {
  tab.point_at(css(lane), x_of(tab, lane, seconds), 10.0)
}

fn hold(tab: BrowserTab, lane: Str, from: F64, to: F64) {
  point(tab, lane, from)
  tab.pointer_down()
  point(tab, lane, to)
}

test "a dragged break snaps to a pause, is previewed on the way, and is one step of Undo" {
  tab = open_example()
  hold(tab, heavy_lane, 450.0, 480.0)
  point(tab, heavy_lane, 422.0)
  expect acts(tab, 1) == "2:30 2:30 2:00 3:00" and cursor_time(tab) == "00:07:00:00"
  expect tab.is_visible("Interrupts music") and tab.is_disabled("Undo")
  tab.pointer_up()
  expect tab.is_visible("Heavy break at 00:07:00:00, pinned")
  tab.click("Undo")
  expect acts(tab, 1) == "2:30 2:30 2:30 2:30" and tab.is_disabled("Undo")
}

test "a break that's dropped on a line lands beside it" {
  tab = open_example()
  hold(tab, heavy_lane, 150.0, 202.0)
  tab.pointer_up()
  expect tab.is_visible("Heavy break at 00:03:25:00, pinned")
}

test "a drop that no spacing allows is warned of, and springs back" {
  tab = open_example()
  hold(tab, "[data-plan='0']", 300.0, 60.0)
  expect tab.texts(css(".guide")) == ["No spacing works with Light breaking at 00:01:00:00."]
  tab.pointer_up()
  expect acts(tab, 0) == "5:00 5:00"
    and cursor_time(tab) == "00:05:00:00"
    and tab.is_disabled("Undo")
}

test "Escape abandons a drag, and other keys do nothing during one" {
  tab = open_example()
  hold(tab, heavy_lane, 450.0, 420.0)
  tab.press(".")
  tab.press("escape")
  point(tab, heavy_lane, 400.0)
  tab.pointer_up()
  expect acts(tab, 1) == "2:30 2:30 2:30 2:30" and tab.is_disabled("Undo")
  expect cursor_time(tab) == "00:07:30:00"
}

test "an interrupted touch changes nothing, and a second finger doesn't steer" {
  tab = open_example()
  lane = css(heavy_lane)
  tab.finger_down(lane, x_of(tab, heavy_lane, 450.0), 10.0)
  tab.finger_move(lane, x_of(tab, heavy_lane, 420.0), 10.0)
  tab.finger_down(lane, x_of(tab, heavy_lane, 150.0), 10.0, finger: 2)
  tab.finger_move(lane, x_of(tab, heavy_lane, 120.0), 10.0, finger: 2)
  tab.finger_up(finger: 2)
  expect acts(tab, 1) == "2:30 2:30 2:00 3:00"
  tab.cancel_touch()
  expect acts(tab, 1) == "2:30 2:30 2:30 2:30" and tab.is_disabled("Undo")
}

test "a drag is dropped if another tab saves meanwhile" {
  tab = open_example()
  hold(tab, heavy_lane, 450.0, 420.0)
  tab.store(:local, "project", json.encode(example.without_plan(0)))
  tab.pointer_up()
  expect acts(tab, 0) == "2:30 2:30 2:30 2:30" and tab.count(css(".plan")) == 1
}

test "dragging backward along the Protected lane protects from cut to cut" {
  tab = open_example()
  hold(tab, ".timeline .protected", 341.0, 198.0)
  tab.pointer_up()
  expect tab.value("Start of Scene 2") == "00:03:20:00"
    and tab.value("End of Scene 2") == "00:05:40:00"
  expect acts(tab, 0) == "5:40 4:20"
}

test "a click looks at a place, where a break can be pinned only if it's clear" {
  tab = open_example()
  hold(tab, ".timeline .protected", 530.0, 530.0)
  tab.pointer_up()
  tab.click("Pin here")
  expect tab.is_visible(
    "A break can't go there, because that's inside the protected scene “Finale”."
  )
  expect tab.is_disabled("Undo")

  hold(tab, heavy_lane, 121.0, 121.0)
  tab.pointer_up()
  tab.click("Pin here")
  expect acts(tab, 1) == "2:00 3:00 2:30 2:30"
}

test "in the close-up, a break is dragged by frames while the strip holds still" {
  tab = open_example()
  lane = css(".close-up .shots")
  width = tab.bounding_box(lane).width
  tab.point_at(lane, width / 2.0, 10.0)
  tab.pointer_down()
  for share in [0.45, 0.4] { tab.point_at(lane, width * share, 10.0) }
  tab.pointer_up()
  expect tab.is_visible("Heavy break at 00:02:28:00, pinned")
}

test "a pin that makes the spacing impossible can be dragged out of the way" {
  tab = open_example(project: example.with_pin(Break { frame: 5000, tier: 1 }))
  hold(tab, heavy_lane, 200.0, 120.0)
  tab.pointer_up()
  expect acts(tab, 1) == "2:00 3:00 2:30 2:30"
}
