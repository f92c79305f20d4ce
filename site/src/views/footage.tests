import json
import test_tabs { BrowserTab, becomes_true, css, open_tab }
import ../example { example, open_copy, open_example, open_sample, save_copy, save_field }
import ../rules/episode { Sources }
import ../rules/project { Project }

with test_tabs

// A second of silence as a WAV file, which is the simplest thing that a <video> will play.
fn silence() -> List<u8> {
  var file = concat(["RIFF"])
  file.put_le32(8036)
  file.extend("WAVEfmt ")
  file.put_le32(16)
  for field in [1, 1] { file.put_le16(u16(field)) }
  for field in [8000, 8000] { file.put_le32(u32(field)) }
  for field in [1, 8] { file.put_le16(u16(field)) }
  file.extend("data")
  file.put_le32(8000)
  file + List.filled(8000, u8(128))
}

fn choose(tab: BrowserTab, file_name: Str, contents: [u8]) {
  tab.add_file(file_name, "video/webm", contents)
  tab.type(css(".footage-chooser input"), file_name)
}

fn paste_twin(tab: BrowserTab) {
  tab.click("Paste an episode")
  tab.type("Title", "Pilot")
  tab.type("Length", "10:00")
  tab.click("Place the breaks")
}

test "a video takes the drawings' place, until another episode is opened" {
  tab = open_example()
  choose(tab, "pilot.webm", silence())
  tab.click("Pin")
  expect tab.count(css("video")) == 2 and tab.count(css(".stand-in")) == 0
  open_sample(tab)
  expect tab.count(css("video")) == 0 and tab.count(css(".stand-in")) == 2
}

test "the video goes with its episode, even if the next has the same title and length" {
  tab = open_example()
  saved = save_copy(tab)
  tab.click("Pin")
  choose(tab, "pilot.webm", silence())
  expect tab.count(css("video")) == 2
  if each(true, false) { paste_twin(tab) } else { open_copy(tab, saved) }
  expect tab.count(css("video")) == 0
}

test "Undo doesn't bring back an episode with the next one's video" {
  tab = open_example()
  paste_twin(tab)
  choose(tab, "twin.webm", silence())
  expect tab.count(css("video")) == 2
  tab.click("Undo")
  expect tab.count(css("video")) == 0
}

test "however a twin arrives, the video goes whenever the episode changes, and only then" {
  set_time_limit(120s)
  way = each("pasted", "opened", "mended", "in another tab")
  shots = if way == "mended" { "soon" } else { "5:00" }
  twin = Project { ..example, sources: Sources { ..example.sources, shots } }
  tab = open_example()
  choose(tab, "pilot.webm", silence())
  if way == "in another tab" {
    other = open_tab("/")
    save_field(other, "List of shot changes", "4:00")
    expect tab.count(css("video")) == 2
    paste_twin(other)
    expect tab.count(css("video")) == 0
    return
  }

  if way == "pasted" { paste_twin(tab) } else { open_copy(tab, json.encode(twin)) }
  if way == "mended" {
    tab.type("List of shot changes", "5:00")
    tab.click("Place the breaks")
  }

  for step in ["Undo", "Redo"] {
    expect tab.count(css("video")) == 0
    choose(tab, "pilot.webm", silence())
    tab.click(step)
  }

  expect tab.count(css("video")) == 0
  choose(tab, "twin.webm", silence())
  save_field(tab, "List of shot changes", "4:00")
  tab.click("Undo")
  expect tab.count(css("video")) == 2
}

test "a file that can't be played is turned down" {
  tab = open_example()
  choose(tab, "notes.webm", "These aren't pictures.".bytes)
  expect becomes_true(10s, () => tab.is_visible("This browser can't play notes.webm."))
  expect tab.count(css(".stand-in")) == 2
}
