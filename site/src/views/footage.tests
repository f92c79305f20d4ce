import test_tabs { BrowserTab, becomes_true, css }
import ../example { open_example }

with test_tabs

// A second of silence as a WAV file, which is the simplest thing that a <video> will play.
fn silence() -> List<u8> {
  var file = concat(["RIFF"])
  file.put_le32(8036)
  file.extend("WAVEfmt ")
  file.put_le32(16)
  for field in [1, 1] { file.put_le16(u16(field)) }
  for field in [8000, 8000] { file.put_le32(u32(field)) }
  for field in [1, 8] { file.put_le16(u16(field)) }
  file.extend("data")
  file.put_le32(8000)
  file + List.filled(8000, u8(128))
}

fn choose(tab: BrowserTab, file_name: Str, contents: [u8]) {
  tab.add_file(file_name, "video/webm", contents)
  tab.type(css(".footage-chooser input"), file_name)
}

test "a video takes the drawings' place, until another episode is opened" {
  tab = open_example()
  choose(tab, "pilot.webm", silence())
  tab.click("Pin")
  expect tab.count(css("video")) == 2 and tab.count(css(".stand-in")) == 0
  tab.click("Project")
  tab.click("Open the sample")
  expect tab.count(css("video")) == 0 and tab.count(css(".stand-in")) == 2
}

test "the video goes with its episode, even if the next has the same title and length" {
  tab = open_example()
  tab.click("Project")
  tab.click("Save a copy")
  tab.press("escape")
  tab.add_file("copy.json", "application/json", tab.downloads()[0].body)
  tab.click("Pin")
  choose(tab, "pilot.webm", silence())
  expect tab.count(css("video")) == 2
  if each(true, false) {
    tab.click("Paste an episode")
    tab.type("Title", "Pilot")
    tab.type("Length", "10:00")
    tab.click("Place the breaks")
  } else {
    tab.click("Project")
    tab.type(css(".project-menu input"), "copy.json")
  }

  expect tab.count(css("video")) == 0
}

fn paste_twin(tab: BrowserTab) {
  tab.click("Paste an episode")
  tab.type("Title", "Pilot")
  tab.type("Length", "10:00")
  tab.click("Place the breaks")
}

test "Undo doesn't bring back an episode with the next one's video" {
  tab = open_example()
  paste_twin(tab)
  choose(tab, "twin.webm", silence())
  expect tab.count(css("video")) == 2
  tab.click("Undo")
  expect tab.count(css("video")) == 0
}

test "a file that can't be played is turned down" {
  tab = open_example()
  choose(tab, "notes.webm", "These aren't pictures.".bytes)
  expect becomes_true(10s, () => tab.is_visible("This browser can't play notes.webm."))
  expect tab.count(css(".stand-in")) == 2
}
