import test_tabs { css, role }
import ../example { enter, open_example }

with test_tabs

test "the cue sheet gives each break in episode time and in viewing time" {
  tab = open_example()
  expect tab.texts(css(".cue-sheet tbody tr")) == [
    "1 00:02:30:00 00:02:30:00 00:03:00:00 67 –",
    "2 00:05:00:00 00:05:30:00 00:06:00:00 100 Light",
    "3 00:07:30:00 00:08:30:00 00:09:00:00 90 –",
  ]
  expect tab.texts(css(".totals"))
    == ["10:00 of episode and 1:30 of ads take 11:30 to watch on Heavy."]

  tab.click(role(:tab, "Light"))
  expect tab.texts(css(".cue-sheet tbody tr"))
    == ["1 00:05:00:00 00:05:00:00 00:05:20:00 100 Heavy"]
  expect tab.texts(css(".totals"))
    == ["10:00 of episode and 0:20 of ads take 10:20 to watch on Light."]
}

test "the cue sheet copes with its plan being removed, and with impossible spacing" {
  tab = open_example()
  tab.click(role(:tab, "Heavy"))
  tab.click("Remove Heavy")
  expect tab.texts(css(".cue-sheet tbody tr")) == ["1 00:05:00:00 00:05:00:00 00:05:20:00 100 –"]
  enter(tab, "Breaks of Light", "5")
  expect tab.is_visible("There are no breaks to list until the spacing is possible.")
}
