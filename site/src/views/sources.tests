import json
import test_tabs { BrowserTab, css, open_tab, role }
import ../example { acts, example, look_at, open_example }

with test_tabs

test "a pasted episode gets its own breaks, and none of the last one's scenes" {
  tab = open_example()
  tab.click("Paste an episode")
  expect tab.is_disabled("Place the breaks")
  tab.type("Length", "12:00")
  tab.type("List of shot changes", "3:05\n5:50\n6:00\n9:10")
  expect tab.texts(css(".tally")) == ["4 shot changes found"]
  tab.click(role(:tab, "Dialogue"))
  tab.add_file("two.srt", "text/plain", "1\n00:05:58,000 --> 00:06:02,000\nWait!\n".bytes)
  tab.drop_files(css(".list-field"), ["two.srt"])
  expect tab.texts(css(".tally")) == ["1 spoken line found"]
  tab.click("Place the breaks")

  expect tab.is_visible("Untitled episode") and tab.is_visible("00:12:00:00 at 25 fps")
  expect acts(tab, 1) == "3:05 2:45 3:20 2:50" and tab.count(css(".protected .clip")) == 0
  tab.click("Undo")
  expect tab.is_visible("Pilot") and tab.texts(css(".timeline .protected .clip")) == ["Finale"]
}

test "a line that can't be read holds everything up, even from another tab of the dialog" {
  tab = open_example()
  tab.click("Edit the lists")
  tab.click(role(:tab, "Dialogue"))
  tab.type("List of spoken lines", "1 2 Fine\n5 4 Backward\na\nb\nc")
  expect tab.texts(css(".mistakes li"))[0] == "Line 2: This has to end after it starts."
  expect tab.texts(css(".mistakes li"))[3] == "And 1 more."
  tab.click(role(:tab, "Music"))
  expect tab.is_disabled("Place the breaks")
    and tab.is_visible("Mend the marked lines under Dialogue.")
}

test "a half-filled dialog asks before it's thrown away" {
  tab = open_example()
  tab.click("Edit the lists")
  tab.type("Title", "Second try")
  tab.press("escape")
  tab.click("Keep editing")
  expect tab.value("Title") == "Second try"
  tab.click("Cancel")
  tab.click("Discard")
  tab.click("Edit the lists")
  expect tab.value("Title") == "Pilot"
  tab.press("escape")
  expect tab.count(css("dialog")) == 0 and tab.is_disabled("Undo")
}

test "new dialogue moves a break out of its way, and the scenes stay protected" {
  tab = open_example()
  tab.click("Edit the lists")
  tab.type("Frame rate", "24 fps")
  tab.click(role(:tab, "Dialogue"))
  tab.type("List of spoken lines", "4:58 5:02 Over the cut")
  tab.click("Place the breaks")
  tab.click("Keep their clock times")
  expect acts(tab, 0) == "5:40 4:20" and tab.is_visible("00:10:00:00 at 24 fps")
  expect tab.texts(css(".timeline .protected .clip")) == ["Finale"]
}

test "a much shorter episode takes one press to fit every plan to" {
  tab = open_tab("/")
  tab.click("Paste an episode")
  tab.type("Length", "12:00")
  expect tab.is_visible("This takes the place of Skerry Light, episode 1, and keeps its plans.")
  tab.click("Place the breaks")
  tab.click("Fit the acts to this episode")
  expect [0, 1, 2].map(plan => tab.count(css("[data-plan='{plan}'] .handle"))) == [2, 4, 7]
}

test "no break is placed in speech whose row was once misread or lost" {
  tab = open_example()
  tab.click("Edit the lists")
  tab.click(role(:tab, "Dialogue"))
  for list in ["1 2:28 2:32 Over the cut", "NOTE from Ann\n298 3O2 Over the cut"] {
    tab.type("List of spoken lines", list)
    expect tab.count(css(".mistakes li")) == 1 and tab.is_disabled("Place the breaks")
  }

  tab.type("List of spoken lines", "10 --> 12 Hello\n298 302 Over the cut")
  expect tab.texts(css(".tally")) == ["2 spoken lines found"]
  tab.click("Place the breaks")
  expect acts(tab, 0) == "5:40 4:20"
}

test "an open dialog doesn't quietly save over the lists that another tab has corrected" {
  tab = open_example()
  tab.click("Edit the lists")
  tab.type("Title", "Second try")
  other = open_tab("/")
  other.click("Edit the lists")
  other.click(role(:tab, "Dialogue"))
  other.type("List of spoken lines", "4:58 5:02 Over the cut")
  other.click("Place the breaks")
  tab.click("Place the breaks")
  expect acts(other, 0) == "5:40 4:20"
}

test "whatever another tab saves while the dialog is open is kept, unless the editor says not" {
  ours = Sources { ..example.sources, title: "Second try" }
  theirs = each(
    Project { ..example, sources: Sources { ..example.sources, title: "Theirs" } },
    Project { ..example, sources: Sources { ..example.sources, rate: :film } },
    Project { ..example, sources: Sources { ..example.sources, music: "" } },
    example.without_plan(0).without_scene(0),
  )
  tab = open_example()
  tab.click("Edit the lists")
  tab.type("Title", ours.title)
  tab.store(:local, "project", json.encode(theirs))
  tab.click("Place the breaks")
  if theirs.sources != example.sources {
    tab.click("Keep editing")
    expect Project.from_json(tab.stored(:local, "project") else "") == theirs
    tab.click("Place the breaks")
    tab.click("Replace them")
    if theirs.sources.rate != ours.rate { tab.click("Keep their timecodes") }
  }

  expect tab.count(css("dialog")) == 0 and tab.is_visible(ours.title)
  expect tab.count(css(".plan")) == theirs.plans.size
  expect tab.count(css(".scene")) == theirs.scenes.size
}

test "a reload asks first while the dialog has changes, and only then" {
  tab = open_example()
  tab.click("Edit the lists")
  tab.reload()
  tab.click("Edit the lists")
  tab.type("Title", "Saved")
  tab.click("Place the breaks")
  tab.reload()
  expect tab.browser_messages() == []
  tab.click(each("Edit the lists", "Paste an episode"))
  tab.type("List of shot changes", "5:00")
  tab.reload()
  expect tab.browser_messages() == ["Leave site?"]
}

test "files that are dropped together are refused, and not all lost but the last" {
  tab = open_example()
  tab.click("Paste an episode")
  tab.click(role(:tab, "Dialogue"))
  names = List.filled_by(each(2, 3), reel => "reel {reel}.txt")
  for name in names { tab.add_file(name, "text/plain", "1:00 1:05 Hello".bytes) }
  tab.drop_files(css(".list-field"), names)
  expect tab.texts(css(".tally")) == ["0 spoken lines found"]
  expect tab.is_visible("A list is read from one file. Join these into one first.")
}

fn edit_dialogue(tab: BrowserTab, list: Str) {
  tab.click("Edit the lists")
  tab.click(role(:tab, "Dialogue"))
  tab.type("List of spoken lines", list)
}

// The spoken lines on the timeline, each as its first frame and its end.
fn spoken(tab: BrowserTab) -> Text {
  path = tab.attribute(css(".timeline .dialogue path"), "d") else ""
  path.split('M').list()[1..].map(bar => Text(bar.cut('V').0.replace(" 0H", "-"))).join(" ")
}

test "one press accepts every doubtful subtitle for good, and a later one is marked afresh" {
  set_time_limit(120s)
  said = [
    "3:00 to 7:00 every day.",
    "1:30 to 2 tomorrow.",
    "00:00:05 left on the clock.",
    "10 to 12 people came.",
    "1, 2, 3, go!",
    `10, 20 "good" years, 9:00 to 17:00.`,
  ]

  var subtitles = ""
  for i, start in ["00:10", "00:20", "00:30", "00:40", "00:50", "01:00"] {
    subtitles.add("{i + 1}\n00:{start},000 --> 00:{start[..4]}2,000\n{said[i]}\n\n")
  }

  tab = open_example()
  edit_dialogue(tab, subtitles)
  expect tab.texts(css(".mistakes li")) == List.filled_by(6, i => "Line {4 * i + 3}: {said[i]}")
  expect tab.is_disabled("Place the breaks")
  tab.click("These are all words")
  expect tab.count(css(".mistakes li")) == 0 and tab.count("These are all words") == 0
  expect tab.texts(css(".tally")) == ["6 spoken lines found"]
  tab.click("Place the breaks")
  tab.reload()
  expect tab.count(css(".alert")) == 0 and acts(tab, 0) == "5:00 5:00"
  expect spoken(tab) == "250-300 500-550 750-800 1000-1050 1250-1300 1500-1550"

  tab.click("Edit the lists")
  tab.click(role(:tab, "Dialogue"))
  tab.type("List of spoken lines", "{tab.value("List of spoken lines")}70 --> 72\n{said[0]}")
  expect tab.texts(css(".mistakes li")) == ["Line 26: {said[0]}"]
}

test "a row directly under a subtitle is marked, and after a blank line it's read" {
  tab = open_example()
  edit_dialogue(tab, "00:00:10,000 --> 00:00:12,000\nHi\n4:58 5:02 Over the cut")
  expect tab.texts(css(".mistakes li")) == ["Line 3: 4:58 5:02 Over the cut"]
  tab.type("List of spoken lines", "00:00:10,000 --> 00:00:12,000\nHi\n\n4:58 5:02 Over the cut")
  tab.click("Place the breaks")
  expect spoken(tab) == "250-300 7450-7550" and acts(tab, 0) == "5:40 4:20"
}

test "accepting words clears no other kind of mistake" {
  tab = open_example()
  edit_dialogue(
    tab,
    "00:00:10,000 --> 00:00:12,000\nHi\n4:58 5:02 Over the cut\n\n00:00:20,000 --> 00:00:19,000\nBye",
  )
  tab.click("These are all words")
  expect tab.texts(css(".mistakes li")) == ["Line 5: This has to end after it starts."]
  expect tab.is_disabled("Place the breaks")
}

test "a save whose subtitle was once read as a row opens for mending" {
  sources = Sources { ..example.sources, dialogue: "10 --> 12\n3:00 to 7:00 every day." }
  tab = open_example(project: Project { ..example, sources })
  tab.click("Mend its lists")
  tab.click(role(:tab, "Dialogue"))
  tab.click("These are all words")
  tab.click("Place the breaks")
  expect tab.count(css(".alert")) == 0 and spoken(tab) == "250-300"
}

test "YouTube's WebVTT keeps its line of one space through the dialog and a reload" {
  tab = open_example()
  edit_dialogue(
    tab,
    "WEBVTT\nKind: captions\n\n00:00:10.000 --> 00:00:12.000 align:start position:0%\n \n"
      + "hello<00:00:10.480><c> there</c>",
  )
  tab.click("Place the breaks")
  tab.reload()
  expect spoken(tab) == "250-300" and look_at(tab, "11") == "00:00:11:00"
  expect tab.texts(css(".close-up .dialogue .clip")) == ["hello there"]
}
