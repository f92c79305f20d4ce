import json
import test_tabs { css, open_tab, role }
import ../example { acts, example, open_example }

with test_tabs

test "a pasted episode gets its own breaks, and none of the last one's scenes" {
  tab = open_example()
  tab.click("Paste an episode")
  expect tab.is_disabled("Place the breaks")
  tab.type("Length", "12:00")
  tab.type("List of shot changes", "3:05\n5:50\n6:00\n9:10")
  expect tab.texts(css(".tally")) == ["4 shot changes found"]
  tab.click(role(:tab, "Dialogue"))
  tab.add_file("two.srt", "text/plain", "1\n00:05:58,000 --> 00:06:02,000\nWait!\n".bytes)
  tab.drop_files(css(".list-field"), ["two.srt"])
  expect tab.texts(css(".tally")) == ["1 spoken line found"]
  tab.click("Place the breaks")

  expect tab.is_visible("Untitled episode") and tab.is_visible("00:12:00:00 at 25 fps")
  expect acts(tab, 1) == "3:05 2:45 3:20 2:50" and tab.count(css(".protected .clip")) == 0
  tab.click("Undo")
  expect tab.is_visible("Pilot") and tab.texts(css(".timeline .protected .clip")) == ["Finale"]
}

test "a line that can't be read holds everything up, even from another tab of the dialog" {
  tab = open_example()
  tab.click("Edit the lists")
  tab.click(role(:tab, "Dialogue"))
  tab.type("List of spoken lines", "1 2 Fine\n5 4 Backward\na\nb\nc")
  expect tab.texts(css(".mistakes li"))[0] == "Line 2: This has to end after it starts."
  expect tab.texts(css(".mistakes li"))[3] == "And 1 more."
  tab.click(role(:tab, "Music"))
  expect tab.is_disabled("Place the breaks")
    and tab.is_visible("Mend the marked lines under Dialogue.")
}

test "a half-filled dialog asks before it's thrown away" {
  tab = open_example()
  tab.click("Edit the lists")
  tab.type("Title", "Second try")
  tab.press("escape")
  tab.click("Keep editing")
  expect tab.value("Title") == "Second try"
  tab.click("Cancel")
  tab.click("Discard")
  tab.click("Edit the lists")
  expect tab.value("Title") == "Pilot"
  tab.press("escape")
  expect tab.count(css("dialog")) == 0 and tab.is_disabled("Undo")
}

test "new dialogue moves a break out of its way, and the scenes stay protected" {
  tab = open_example()
  tab.click("Edit the lists")
  tab.type("Frame rate", "24 fps")
  tab.click(role(:tab, "Dialogue"))
  tab.type("List of spoken lines", "4:58 5:02 Over the cut")
  tab.click("Place the breaks")
  tab.click("Keep their clock times")
  expect acts(tab, 0) == "5:40 4:20" and tab.is_visible("00:10:00:00 at 24 fps")
  expect tab.texts(css(".timeline .protected .clip")) == ["Finale"]
}

test "a much shorter episode takes one press to fit every plan to" {
  tab = open_tab("/")
  tab.click("Paste an episode")
  tab.type("Length", "12:00")
  expect tab.is_visible("This takes the place of Skerry Light, episode 1, and keeps its plans.")
  tab.click("Place the breaks")
  tab.click("Fit the acts to this episode")
  expect [0, 1, 2].map(plan => tab.count(css("[data-plan='{plan}'] .handle"))) == [2, 4, 7]
}

test "no break is placed in speech whose row was once misread or lost" {
  tab = open_example()
  tab.click("Edit the lists")
  tab.click(role(:tab, "Dialogue"))
  for list in ["1 2:28 2:32 Over the cut", "NOTE from Ann\n298 3O2 Over the cut"] {
    tab.type("List of spoken lines", list)
    expect tab.count(css(".mistakes li")) == 1 and tab.is_disabled("Place the breaks")
  }

  tab.type("List of spoken lines", "10 --> 12 Hello\n298 302 Over the cut")
  expect tab.texts(css(".tally")) == ["2 spoken lines found"]
  tab.click("Place the breaks")
  expect acts(tab, 0) == "5:40 4:20"
}

test "an open dialog doesn't quietly save over the lists that another tab has corrected" {
  tab = open_example()
  tab.click("Edit the lists")
  tab.type("Title", "Second try")
  other = open_tab("/")
  other.click("Edit the lists")
  other.click(role(:tab, "Dialogue"))
  other.type("List of spoken lines", "4:58 5:02 Over the cut")
  other.click("Place the breaks")
  tab.click("Place the breaks")
  expect acts(other, 0) == "5:40 4:20"
}

test "whatever another tab saves while the dialog is open is kept, unless the editor says not" {
  ours = Sources { ..example.sources, title: "Second try" }
  theirs = each(
    Project { ..example, sources: Sources { ..example.sources, title: "Theirs" } },
    Project { ..example, sources: Sources { ..example.sources, rate: :film } },
    Project { ..example, sources: Sources { ..example.sources, music: "" } },
    example.without_plan(0).without_scene(0),
  )
  tab = open_example()
  tab.click("Edit the lists")
  tab.type("Title", ours.title)
  tab.store(:local, "project", json.encode(theirs))
  tab.click("Place the breaks")
  if theirs.sources != example.sources {
    tab.click("Keep editing")
    expect Project.from_json(tab.stored(:local, "project") else "") == theirs
    tab.click("Place the breaks")
    tab.click("Replace them")
    if theirs.sources.rate != ours.rate { tab.click("Keep their timecodes") }
  }

  expect tab.count(css("dialog")) == 0 and tab.is_visible(ours.title)
  expect tab.count(css(".plan")) == theirs.plans.size
  expect tab.count(css(".scene")) == theirs.scenes.size
}

test "a reload asks first while the dialog has changes, and only then" {
  tab = open_example()
  tab.click("Edit the lists")
  tab.reload()
  tab.click("Edit the lists")
  tab.type("Title", "Saved")
  tab.click("Place the breaks")
  tab.reload()
  expect tab.browser_messages() == []
  tab.click(each("Edit the lists", "Paste an episode"))
  tab.type("List of shot changes", "5:00")
  tab.reload()
  expect tab.browser_messages() == ["Leave site?"]
}

test "files that are dropped together are refused, and not all lost but the last" {
  tab = open_example()
  tab.click("Paste an episode")
  tab.click(role(:tab, "Dialogue"))
  names = List.filled_by(each(2, 3), reel => "reel {reel}.txt")
  for name in names { tab.add_file(name, "text/plain", "1:00 1:05 Hello".bytes) }
  tab.drop_files(css(".list-field"), names)
  expect tab.texts(css(".tally")) == ["0 spoken lines found"]
  expect tab.is_visible("A list is read from one file. Join these into one first.")
}
