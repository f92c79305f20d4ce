import test_tabs { BrowserTab }
import ../example { feature, open_example, protect, scene_times }

with test_tabs

fn save_rate(tab: BrowserTab, rate: Str) {
  tab.click("Edit the lists")
  tab.type("Frame rate", rate)
  tab.click("Place the breaks")
}

test "a scene can stay on its cuts at a new frame rate, and one Undo takes it all back" {
  tab = open_example(project: feature)
  protect(tab, "Vigil", "00:38:00:00", "00:40:00:00")
  save_rate(tab, "24 fps")
  tab.click("Keep their timecodes")
  expect tab.is_visible("01:20:00:00 at 24 fps") and tab.is_visible("Light break at 00:40:00:00")
  expect scene_times(tab, "Vigil") == "00:38:00:00 to 00:40:00:00"
  tab.click("Undo")
  expect tab.is_visible("01:20:00:00 at 23.976 fps")
  expect scene_times(tab, "Vigil") == "00:38:00:00 to 00:40:00:00"
}

test "a scene can keep its clock time instead" {
  tab = open_example(project: feature)
  protect(tab, "Vigil", "00:38:00:00", "00:40:00:00")
  save_rate(tab, "24 fps")
  tab.click("Keep their clock times")
  expect scene_times(tab, "Vigil") == "00:38:02:06 to 00:40:02:10"
}
