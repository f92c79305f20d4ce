import json
import test_tabs { BrowserTab, css, open_tab, role }
import ../example {
  acts, drop_edl, example, mastered, one_break, open_copy, open_example, open_sample, plain,
  playlist_file, save_copy, with_dissolves,
}
import ../rules/episode { Origins, Sources }
import ../rules/plan { Plan }
import ../rules/project { Project }

with test_tabs

test "a pasted episode gets its own breaks, and none of the last one's scenes" {
  tab = open_example()
  tab.click("Paste an episode")
  expect tab.is_disabled("Place the breaks")
  tab.type("Length", "12:00")
  tab.type("List of shot changes", "3:05\n5:50\n6:00\n9:10")
  expect tab.texts(css(".tally")) == ["4 shot changes found"]
  tab.click(role(:tab, "Dialogue"))
  tab.add_file("two.srt", "text/plain", "1\n00:05:58,000 --> 00:06:02,000\nWait!\n".bytes)
  tab.drop_files(css(".list-field"), ["two.srt"])
  expect tab.texts(css(".tally")) == ["1 spoken line found"]
  tab.click("Place the breaks")

  expect tab.is_visible("Untitled episode") and tab.is_visible("00:12:00:00 at 25 fps")
  expect acts(tab, 1) == "3:05 2:45 3:20 2:50" and tab.count(css(".protected .clip")) == 0
  tab.click("Undo")
  expect tab.is_visible("Pilot") and tab.texts(css(".timeline .protected .clip")) == ["Finale"]
}

test "a line that can't be read holds everything up, even from another tab of the dialog" {
  tab = open_example()
  tab.click("Edit the lists")
  tab.click(role(:tab, "Dialogue"))
  tab.type("List of spoken lines", "1 2 Fine\n5 4 Backward\na\nb\nc")
  expect tab.texts(css(".mistakes li"))[0] == "Line 2: This has to end after it starts."
  expect tab.texts(css(".mistakes li"))[3] == "And 1 more."
  tab.click(role(:tab, "Music"))
  expect tab.is_disabled("Place the breaks")
    and tab.is_visible("Mend the marked lines under Dialogue.")
}

test "a half-filled dialog asks before it's thrown away" {
  tab = open_example()
  tab.click("Edit the lists")
  tab.type("Title", "Second try")
  tab.press("escape")
  tab.click("Keep editing")
  expect tab.value("Title") == "Second try"
  tab.click("Cancel")
  tab.click("Discard")
  tab.click("Edit the lists")
  expect tab.value("Title") == "Pilot"
  tab.press("escape")
  expect tab.count(css("dialog")) == 0 and tab.is_disabled("Undo")
}

test "new dialogue moves a break out of its way, and the scenes stay protected" {
  tab = open_example()
  tab.click("Edit the lists")
  tab.type("Frame rate", "24 fps")
  tab.click(role(:tab, "Dialogue"))
  tab.type("List of spoken lines", "4:58 5:02 Over the cut")
  tab.click("Place the breaks")
  tab.click("Keep their clock times")
  expect acts(tab, 0) == "5:40 4:20" and tab.is_visible("00:10:00:00 at 24 fps")
  expect tab.texts(css(".timeline .protected .clip")) == ["Finale"]
}

test "a much shorter episode takes one press to fit every plan to" {
  tab = open_tab("/")
  tab.click("Paste an episode")
  tab.type("Length", "12:00")
  expect tab.is_visible("This takes the place of Skerry Light, episode 1, and keeps its plans.")
  tab.click("Place the breaks")
  tab.click("Fit the acts to this episode")
  expect [0, 1, 2].map(plan => tab.count(css("[data-plan='{plan}'] .handle"))) == [2, 4, 7]
}

test "an open dialog doesn't quietly save over the lists that another tab has corrected" {
  tab = open_example()
  tab.click("Edit the lists")
  tab.type("Title", "Second try")
  other = open_tab("/")
  other.click("Edit the lists")
  other.click(role(:tab, "Dialogue"))
  other.type("List of spoken lines", "4:58 5:02 Over the cut")
  other.click("Place the breaks")
  tab.click("Place the breaks")
  expect acts(other, 0) == "5:40 4:20"
}

test "whatever another tab saves while the dialog is open is kept, unless the editor says not" {
  ours = Sources { ..example.sources, title: "Second try" }
  theirs = each(
    Project { ..example, sources: Sources { ..example.sources, title: "Theirs" } },
    Project { ..example, sources: Sources { ..example.sources, rate: :film } },
    Project { ..example, sources: Sources { ..example.sources, music: "" } },
    example.without_plan(0).without_scene(0),
  )
  tab = open_example()
  tab.click("Edit the lists")
  tab.type("Title", ours.title)
  tab.store(:local, "project", json.encode(theirs))
  tab.click("Place the breaks")
  if theirs.sources != example.sources {
    tab.click("Keep editing")
    expect Project.from_json(tab.stored(:local, "project") else "") == theirs
    tab.click("Place the breaks")
    tab.click("Replace them")
    if theirs.sources.rate != ours.rate { tab.click("Keep their timecodes") }
  }

  expect tab.count(css("dialog")) == 0 and tab.is_visible(ours.title)
  expect tab.count(css(".plan")) == theirs.plans.size
  expect tab.count(css(".scene")) == theirs.scenes.size
}

test "a reload asks first while the dialog has changes, and only then" {
  tab = open_example()
  tab.click("Edit the lists")
  tab.reload()
  tab.click("Edit the lists")
  tab.type("Title", "Saved")
  tab.click("Place the breaks")
  tab.reload()
  expect tab.browser_messages() == []
  tab.click(each("Edit the lists", "Paste an episode"))
  tab.type("List of shot changes", "5:00")
  tab.reload()
  expect tab.browser_messages() == ["Leave site?"]
}

test "a new episode offers the last one's start, and one that can't be is refused with the reason" {
  tab = open_example(project: mastered)
  tab.click("Paste an episode")
  expect tab.value("Starts at") == "10:00:00:00"
  tab.type("Frame rate", "29.97 fps, drop-frame")
  tab.type("Length", "10:00")
  for (start, reason) in [
    ("00:59:00;00", "The episode can't start there, since drop-frame skips that label."),
    ("01:00:00;12", "The start has to be on a whole second, with 00 for its frames."),
    ("23:55:30;00", "From that start, the episode wouldn't end before 24:00:00:00."),
    ("soon", "The start isn't a timecode at 29.97 fps, drop-frame. Write it as 01:00:00:00."),
  ] {
    tab.type("Starts at", start)
    expect tab.is_visible(reason) and tab.is_disabled("Place the breaks")
  }

  tab.type("Starts at", "00:59:30;00")
  expect not tab.is_disabled("Place the breaks")
}

test "an EDL and the lists' choices come back after a reload and from a copy, and are offered again" {
  set_time_limit(120s)
  sources = Sources {
    ..with_dissolves(200, 400, dialogue: "3:20 4:59 Hello").sources,
    music: "01:04:40:00 01:05:01:00 Waltz",
    origins: Origins { dialogue: :first_frame, music: :master },
  }

  tab = open_example(project: Project { ..plain(), sources })
  before = tab.texts(css("main"))
  saved = save_copy(tab)
  open_sample(tab)
  open_copy(tab, saved)
  expect tab.texts(css("main")) == before
  tab.reload()
  expect tab.texts(css("main")) == before
  expect Project.from_json(tab.stored(:local, "project") else "")?.sources == sources

  tab.click("Paste an episode")
  expect tab.value("Starts at") == "01:00:00:00"
  for (list, choice) in [
    ("Shot changes", "master"), ("Dialogue", "first_frame"), ("Music", "master"),
  ] {
    tab.click(role(:tab, list))
    expect tab.value("Times count from") == choice
  }
}

const two_reels = """
  TITLE: Pilot
  001  A V C 00:00:00:00 00:22:00:00 01:00:00:00 01:22:00:00
  002  B V C 00:00:00:00 00:22:00:00 01:22:00:00 01:44:00:00
  """

fn from_two_reels(length: Str) -> Project {
  Project {
    sources: plain(
      rate: :ntsc_film,
      length: length,
      start: "01:00:00:00",
      shots: two_reels,
    ).sources,
    plans: [Plan { ..one_break, shortest_act: 600, longest_act: 1800 }],
  }
}

// The last frame that the playlist plays.
fn last_frame(tab: BrowserTab) -> Int {
  plan = json.parse(playlist_file(tab)).at("plans").item(0)
  plan.at("acts").item(1).at("last_frame").int()
}

test "a saved length of 44:00 plays all 44 minutes of the master" {
  tab = open_example(project: from_two_reels(each("44:00", "0:44:00")))
  expect tab.is_visible("00:44:00:00 at 23.976 fps") and last_frame(tab) == 63_359
}

test "a length in bare seconds or with a fraction is by the clock" {
  tab = open_example(project: from_two_reels(each("2640", "44:00.0")))
  expect tab.is_visible("00:43:57:09 at 23.976 fps") and last_frame(tab) == 63_296
}

test "a saved length that only fitted by the clock is offered for mending" {
  tab = open_example(project: from_two_reels("4:00:10"))
  tab.click("Mend its lists")
  expect tab.is_visible("Give the episode's length, as 44:00. It can be from a second to 4 hours.")
  tab.type("Length", "4:00:00")
  tab.click("Place the breaks")
  expect tab.is_visible("04:00:00:00 at 23.976 fps")
}

test "the dialog says when the end cuts a picture event short, whichever list is on show" {
  tab = open_example(project: from_two_reels("44:00"))
  tab.click("Edit the lists")
  tab.click(role(:tab, each("Shot changes", "Dialogue")))
  for length in ["44:00", "22:00", "45:00", ""] {
    tab.type("Length", length)
    expect not tab.has_text(css("dialog"), "cut short")
  }

  tab.type("Length", "2640")
  expect tab.is_visible(
    "A picture event of the EDL is cut short. It runs to 01:44:00:00, "
      + "but the episode ends at 01:43:57:09."
  )
  tab.click("Place the breaks")
  expect tab.is_visible("00:43:57:09 at 23.976 fps") and last_frame(tab) == 63_296
}

test "a picture that's cut short holds nothing up, and the length is asked for before the start" {
  tab = open_example(project: plain(rate: :ntsc_film, start: "01:00:00:00"))
  tab.click("Edit the lists")
  drop_edl(tab, text: two_reels)
  tab.type("Length", "21:00")
  expect tab.is_visible(
    "A picture event of the EDL is cut short. It runs to 01:22:00:00, "
      + "but the episode ends at 01:21:00:00."
  )
  expect tab.texts(css(".tally"))
    == ["0 shot changes and 0 dissolves found, and 1 picture event left out"]
  expect not tab.is_disabled("Place the breaks")
  tab.type("Starts at", "01:00:00:05")
  expect tab.texts(css(".sources footer .hint"))
    == ["The start has to be on a whole second, with 00 for its frames."]
  tab.type("Length", "")
  expect tab.texts(css(".sources footer .hint"))
    == ["Give the episode's length, as 44:00. It can be from a second to 4 hours."]
}
