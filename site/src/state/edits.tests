import test_tabs { css }
import ../example {
  acts, cursor_time, enter, example, look_at, open_example, plain, with_dissolves,
}
import ../rules/placement { Break }
import ../rules/project { Project }
import ../rules/span { Span }

with test_tabs

test "moving a shared break moves it in both plans, pins it, and leaves the others" {
  tab = open_example()
  tab.press("]")
  tab.click("Move to the next pause")
  expect acts(tab, 0) == "5:40 4:20" and acts(tab, 1) == "2:30 3:10 1:50 2:30"
  expect tab.is_visible("Light break at 00:05:40:00, pinned") and tab.is_visible("Unpin")
  tab.press("ctrl+z")
  expect cursor_time(tab) == "00:05:00:00" and tab.is_visible("Pin")
}

test "each nudge is a step of Undo, which keeps the last 200" {
  set_time_limit(120s)
  tab = open_example(project: plain(shots: "5:00"))
  for _ in 0..201 { tab.press(".") }
  expect tab.is_visible("Free break at 00:05:08:01, pinned")
  for _ in 0..200 { tab.press("ctrl+z") }
  expect tab.is_visible("Free break at 00:05:00:01, pinned") and tab.is_disabled("Undo")
}

test "a nudged break hops over a spoken line" {
  tab = open_example()
  for _ in 0..50 { tab.press(".") }
  expect cursor_time(tab) == "00:02:32:00"
  tab.press(".")
  expect cursor_time(tab) == "00:02:35:00"
  tab.press_in("Heavy break at 00:02:35:00, pinned", "left")
  expect cursor_time(tab) == "00:02:32:00"
}

test "a nudged break hops over a protected scene" {
  tab = open_example(project: Project { ..example, scenes: [Span { start: 3750, end: 3790 }] })
  tab.press(".")
  expect tab.is_visible("Heavy break at 00:02:31:15, pinned")
}

test "a break touches either end of a dissolve, and no nudge, drag or pin puts it between them" {
  tab = open_example(project: with_dissolves(299, 301))
  expect tab.count("Free break at 01:04:59:00") + tab.count("Free break at 01:05:01:00") == 1
  tab.press(".")
  expect cursor_time(tab) == "01:05:01:00"
  tab.press(",")
  expect tab.is_visible("Free break at 01:04:59:00, pinned")

  // The close-up is twenty seconds wide, so this drags the break by 0.8 seconds and then by 1.2.
  lane = css(".close-up .shots")
  width = tab.bounding_box(lane).width
  for (share, landing) in [(0.54, "01:04:59:00"), (0.56, "01:05:01:00")] {
    tab.point_at(lane, width / 2.0, 10.0)
    tab.pointer_down()
    tab.point_at(lane, width * share, 10.0)
    tab.pointer_up()
    expect tab.is_visible("Free break at {landing}, pinned")
  }

  expect look_at(tab, "01:05:00:00") == "01:05:00:00"
  expect tab.is_visible("A break can't go here, because this is inside a dissolve.")
  tab.click("Pin here")
  expect tab.is_visible("A break can't go there, because that's inside a dissolve.")
}

test "while the spacing is impossible a pin can be moved, but not onto another" {
  pins = [3750, 3752].map(frame => Break { frame, tier: 1 })
  tab = open_example(project: Project { ..example, pins })
  tab.press(".")
  expect tab.is_visible("Heavy break at 00:02:30:01, pinned")
  tab.press(".")
  expect tab.is_visible("Another break is pinned there.")
  expect tab.count(css("[data-plan='1'] .handle")) == 2 and tab.is_disabled("Export")
}

test "Choose again moves a break back only once it's unpinned" {
  tab = open_example()
  tab.press("<")
  tab.click("Choose again")
  expect acts(tab, 1) == "2:00 3:00 2:30 2:30"
  expect tab.is_visible("These are already the breaks that it would choose.")
  tab.click("Unpin")
  expect acts(tab, 1) == "2:00 3:00 2:30 2:30"
  tab.click("Choose again")
  expect acts(tab, 1) == "2:30 2:30 2:30 2:30"
}

test "pinning a break where it is moves nothing, and it stays through a change of plan" {
  tab = open_example()
  tab.click("Pin")
  expect acts(tab, 1) == "2:30 2:30 2:30 2:30"
  enter(tab, "Breaks of Heavy", "5")
  expect tab.is_visible("Heavy break at 00:02:30:00, pinned")
}

test "a break that's only lent to a lighter plan isn't shown as pinned there, but can be" {
  tab = open_example(project: example.with_pin(Break { frame: 7500, tier: 1 }))
  expect tab.is_visible("Heavy break at 00:05:00:00, pinned")
  tab.click("Light break at 00:05:00:00")
  tab.click("Pin")
  tab.click("Remove Heavy")
  expect tab.is_visible("Light break at 00:05:00:00, pinned")
}

test "a pin that no spacing allows is refused, with the reason" {
  tab = open_example()
  tab.click(test_tabs.role(:tab, "Light"))
  tab.click("Pin here")
  expect tab.is_visible("No spacing works with Light breaking at 00:02:30:00.")
  expect acts(tab, 0) == "5:00 5:00" and tab.is_disabled("Undo")
}

test "with only a keyboard, any frame can be looked at without moving a break, and pinned" {
  tab = open_example(project: example.without_plan(0))
  (typed, shown) = each(("2:00", "00:02:00:00"), ("00:06:10:07", "00:06:10:07"))
  enter(tab, "Go to", typed)
  expect cursor_time(tab) == shown and tab.is_disabled("Undo")
  tab.press_in("Pin here", "enter")
  expect tab.is_visible("Heavy break at {shown}, pinned")
}

test "typing in a field isn't taken for a shortcut" {
  tab = open_example()
  tab.type("Scene", "p. [1], <2>")
  expect tab.is_disabled("Undo") and tab.is_visible("Break 1 on Heavy")
}
