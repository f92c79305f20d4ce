// Working from a master that doesn't start at zero.
import test_tabs { css }
import ./example { mastered, open_example }
import ./rules/placement { Break }

with test_tabs

test "episode timecodes are the master's, and viewing times and lengths count from zero" {
  tab = open_example(project: mastered)
  tab.click("Free break at 10:05:00:00")
  expect tab.texts(css(".clocks dd")) == ["10:05:00:00", "00:05:30:00"]
  expect tab.texts(css(".burn-in .timecode")) == ["10:04:59:24", "10:05:00:00"]
  expect tab.texts(css(".cue-sheet tbody tr:nth-child(2) td"))[1..4]
    == ["10:05:00:00", "00:05:30:00", "00:06:00:00"]
  expect tab.is_visible("00:10:00:00 at 25 fps")
}

test "a report names the master's timecodes" {
  tab = open_example(project: mastered.with_pin(Break { frame: 750, tier: 0 }))
  expect tab.has_text(css(".report"), "No spacing works with Free breaking at 10:00:30:00.")
  expect tab.is_visible("Unpin 10:00:30:00")
}

test "a new episode offers the last one's start, and one that can't be is refused with the reason" {
  tab = open_example(project: mastered)
  tab.click("Paste an episode")
  expect tab.value("Starts at") == "10:00:00:00"
  tab.type("Frame rate", "29.97 fps, drop-frame")
  tab.type("Length", "10:00")
  for (start, reason) in [
    ("00:59:00;00", "The episode can't start there, since drop-frame skips that label."),
    ("01:00:00;12", "The start has to be on a whole second, with 00 for its frames."),
    ("23:55:30;00", "From that start, the episode wouldn't end before 24:00:00:00."),
    ("soon", "The start isn't a timecode at 29.97 fps, drop-frame. Write it as 01:00:00:00."),
  ] {
    tab.type("Starts at", start)
    expect tab.is_visible(reason) and tab.is_disabled("Place the breaks")
  }

  tab.type("Starts at", "00:59:30;00")
  expect not tab.is_disabled("Place the breaks")
}
