// Pasting an EDL, and keeping the breaks out of its dissolves.
import test_tabs { BrowserTab, css }
import ./example { one_break, open_example, pilot_edl }
import ./rules/episode { Sources }
import ./rules/project { Project }

with test_tabs

const listless = Project {
  sources: Sources { title: "Pilot", rate: :pal, length: "10:00", start: "01:00:00:00" },
  plans: [one_break],
}

// This is much quicker than typing it.
fn drop_edl(tab: BrowserTab, text: Str = pilot_edl) {
  tab.add_file("pilot.edl", "text/plain", text.bytes)
  tab.drop_files(css(".list-field"), ["pilot.edl"])
}

test "an EDL is counted, and is in the master's timecode whatever was chosen" {
  tab = open_example(project: listless)
  tab.click("Edit the lists")
  drop_edl(tab)
  expect tab.texts(css(".tally"))
    == ["3 shot changes and 2 dissolves found, and 1 picture event left out"]
  expect tab.value("Times count from") == "master" and tab.is_disabled("Times count from")
  tab.type("List of shot changes", "5:00")
  expect tab.value("Times count from") == "first_frame" and not tab.is_disabled("Times count from")
  drop_edl(tab)
  tab.click("Place the breaks")
  expect tab.attribute(css(".timeline .shots > svg path"), "d")
    == "M3750 100V0M11250 100V0M11300 100V0"
}

test "an EDL with a marked line, or no picture inside the episode, holds everything up" {
  tab = open_example(project: listless)
  tab.click("Edit the lists")
  drop_edl(tab, text: pilot_edl.replace("NON-DROP", "DROP"))
  expect tab.texts(css(".mistakes li"))
    == ["Line 2: This EDL is in drop-frame, but the rate is 25 fps."]
  expect tab.is_disabled("Place the breaks")
  drop_edl(tab)
  tab.type("Starts at", "")
  expect tab.is_visible(
    "The EDL has no picture inside the episode. Its picture starts at 00:59:52:00."
  )
  expect tab.is_disabled("Place the breaks") and tab.count(css(".mistakes li")) == 0
}
