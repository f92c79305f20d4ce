import test_tabs { css, open_blank_tab, open_tab, role }
import ./example { acts, cue_points_file, cue_sheet_file, example, open_example }
import ./rules/episode { Sources }
import ./rules/placement { Break }
import ./rules/project { Project }

with test_tabs

test "the page opens on the sample, with each plan's breaks among the next one's" {
  tab = open_tab("/")
  expect tab.is_visible("Skerry Light, episode 1")
  expect [0, 1, 2].map(plan => tab.count(css("[data-plan='{plan}'] .handle"))) == [2, 4, 7]
}

test "README.md's worked example runs as shown" {
  tab = open_tab("/")
  tab.click("Paste an episode")
  tab.type("Title", "Pilot")
  tab.type("Frame rate", "25 fps")
  tab.type("Length", "44:00")
  tab.type("List of shot changes", "5:30\n11:00\n15:00\n22:00\n29:00\n34:00\n39:00")
  tab.click(role(:tab, "Dialogue"))
  tab.type("List of spoken lines", "21:57 21:59 Don't go.")
  tab.click("Place the breaks")
  expect cue_sheet_file(tab)
    .lines()
    .has("Free,4,00:22:00:00,1320.000,00:26:30:00,1590.000,00:28:00:00,1680.000")
  expect cue_points_file(tab).lines()
    == ["Plus: 660,1740", "Standard: 660,1320,1740,2040", "Free: 330,660,900,1320,1740,2040,2340"]
  expect tab.downloads().map(file => file.name) == ["Pilot breaks.csv", "Pilot cue points.txt"]
}

test "a damaged save is owned up to" {
  tab = open_blank_tab()
  tab.store(:local, "project", "\{")
  tab.visit("/")
  expect tab.is_visible("The project that was saved here can't be read, so this is the sample.")
}

test "a save with a line that can't be read is offered for mending, and loses nothing" {
  sources = Sources { ..example.sources, shots: "5:00\nsoon" }
  pins = [Break { frame: 3000, tier: 1 }]
  tab = open_example(project: Project { ..example, sources, pins })
  tab.click("Mend its lists")
  expect tab.texts(css(".mistakes li")) == ["Line 2: This isn't a time at 25 fps."]
  tab.type("List of shot changes", example.sources.shots)
  tab.type("Frame rate", "30 fps")
  tab.click("Place the breaks")
  tab.click("Keep their clock times")
  tab.reload()
  expect tab.count(css(".alert")) == 0 and tab.is_visible("Heavy break at 00:02:00:00, pinned")
  expect acts(tab, 1) == "2:00 3:00 2:30 2:30"
  expect tab.texts(css(".timeline .protected .clip")) == ["Finale"]
  expect tab.value("Start of Finale") == "00:08:40:00"
}

const unreadable = Project { ..example, sources: Sources { ..example.sources, shots: "soon" } }

test "a stray key on the sample doesn't cost the save that's waiting to be mended" {
  tab = open_example(project: unreadable)
  tab.press(".")
  expect tab.is_visible("Mend its lists")
}

test "a save that needs mending outlasts any other work, in any tab, until it's mended" {
  set_time_limit(120s)
  tab = open_example(project: unreadable)
  other = open_tab("/")
  for step in each(
    ["Pin"],
    ["Choose again"],
    ["Remove Plus", "Undo"],
    ["Project", "Open the sample"],
  ) {
    other.click(step)
  }

  expect tab.is_visible("Mend its lists")
  tab.reload()
  tab.click("Mend its lists")
  tab.type("List of shot changes", example.sources.shots)
  tab.click("Place the breaks")
  expect tab.texts(css(".timeline .protected .clip")) == ["Finale"]
  other.reload()
  expect other.is_visible("Pilot") and [tab, other].all(it => it.count(css(".alert")) == 0)
}

test "a save that needs mending is discarded only if the editor is sure" {
  tab = open_example(project: unreadable)
  tab.click("Discard it")
  tab.click("Keep it")
  tab.reload()
  tab.click("Discard it")
  tab.click("Discard")
  expect tab.count(css(".alert")) == 0
  tab.reload()
  expect tab.count(css(".alert")) == 0 and tab.is_visible("Skerry Light, episode 1")
}

test "the help lists the keys, which do nothing while it's open" {
  tab = open_example()
  tab.click("How it works")
  expect tab.is_visible("Pin or unpin a break")
  tab.press("p")
  tab.click("Close")
  expect tab.is_disabled("Undo")
}

test "the help mentions cue points" {
  tab = open_example()
  tab.click("How it works")
  expect tab.has_text(css(".help"), "Cue points are for the ad server")
}

test "it fits a phone, where only the timeline scrolls sideways" {
  tab = open_tab("/")
  tab.resize(390, 800)
  expect not tab.overflows_horizontally(css("html"))
    and not tab.overflows_horizontally(css(".score"))
  tab.click("Edit the lists")
  expect not tab.overflows_horizontally(css("dialog"))
}

test "with its storage full, the page says so and goes on working" {
  tab = open_example()
  tab.set_storage_full(true)
  tab.click("Move to the previous pause")
  expect tab.is_visible("Heavy break at 00:02:00:00, pinned") and tab.count(role(:alert)) == 1
}

test "clicking and typing at random breaks nothing" {
  set_time_limit(120s)
  tab = open_example()
  tab.run_random_steps(150)
  tab.reload()
  expect tab.count(css(".alert")) == 0 and tab.is_visible("Timeline")
}
