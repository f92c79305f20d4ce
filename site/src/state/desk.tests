// Which breaks the page picks, and that those the editor has previewed stay if they can.
import test_tabs { BrowserTab, css, open_tab }
import ../example {
  cue_points_file, cue_sheet_file, enter, mastered, one_break, open_example, plain, playlist_file,
  protect, save_field,
}
import ../rules/episode { Sources }
import ../rules/placement { Break }
import ../rules/project { Project }
import ../rules/span { Span }

with test_tabs

const first_cue_points =
  "Plus: 688,1506\nStandard: 688,1075,1506,2046\n" + "Free: 442,688,1075,1506,1786,2046,2380\n"

// Each row of the cue sheet, as its plan and its timecode.
fn breaks(tab: BrowserTab) -> List<Text> {
  cue_sheet_file(tab).lines()[1..].map(row => {
    cells = row.split(',').list()
    "{cells[0]} {cells[2]}"
  })
}

test "a heavier plan comes and goes, and the others keep their breaks" {
  tab = open_tab("/")
  expect cue_points_file(tab) == first_cue_points
  tab.click("Add a heavier plan")
  added = cue_points_file(tab).strip_prefix("{first_cue_points}Plan 4: ") else ""
  seconds = added.trim().split(',').list()
  expect seconds.size == 8
  expect ["442", "688", "1075", "1506", "1786", "2046", "2380"].all(second => seconds.has(second))
  tab.click("Remove Plan 4")
  expect cue_points_file(tab) == first_cue_points
}

test "a new limit that one break can make room for moves only that one" {
  tab = open_tab("/")
  before = breaks(tab)
  enter(tab, "Shortest act of Standard", "7:00")
  after = breaks(tab)
  landing = after[0].cut(' ').1 else ""
  expect "00:10:21:22" <= landing <= "00:10:55:08"
  expect after == before.map(row => row.replace("00:11:28:02", landing))
  expect after.has("Standard 00:17:55:08") and not after.has("Standard 00:07:21:22")
}

test "in the sample, a new plan, a new limit and Choose again each give their known breaks" {
  set_time_limit(120s)
  tab = open_tab("/")
  tab.click("Add a heavier plan")
  expect tab.is_visible("Plan 4 break at 00:02:50:22")
    and tab.count("Free break at 00:02:50:22") == 0
  tab.click("Undo")
  before = breaks(tab)
  enter(tab, "Shortest act of Standard", "7:00")
  expect breaks(tab) == before.map(row => row.replace("00:11:28:02", "00:10:22:01"))
  tab.click("Choose again")
  expect cue_points_file(tab).lines()
    == ["Plus: 978,2046", "Standard: 442,978,1440,2046", "Free: 442,688,978,1440,1786,2046,2380"]
}

test "in the sample, removing a plan moves nothing, and a scene that leaves no other way moves two" {
  set_time_limit(120s)
  tab = open_tab("/")
  tab.click("Remove Standard")
  expect cue_points_file(tab) == first_cue_points.replace("Standard: 688,1075,1506,2046\n", "")
  tab.click("Undo")
  protect(tab, "Vigil", "24:00", "26:00")
  expect cue_points_file(tab).lines()
    == ["Plus: 688,1664", "Standard: 688,1075,1664,2046", "Free: 442,688,1075,1440,1664,2046,2380"]
}

// Its break was left at 4:00, a minute from its one shot change.
const off_the_cut = Project { ..plain(shots: "5:00"), breaks: [Break { frame: 6000, tier: 0 }] }

test "a list that only counts another way moves no break, but one that's retyped picks afresh" {
  tab = open_example(project: off_the_cut)
  save_field(tab, "Times count from", "the master's timecode")
  expect tab.is_visible("Free break at 00:04:00:00") and not tab.is_disabled("Undo")
  save_field(tab, "List of shot changes", "00:05:00:00")
  expect tab.is_visible("Free break at 00:05:00:00")
}

test "a new start moves no break, but a new rate picks afresh" {
  tab = open_example(project: off_the_cut)
  save_field(tab, "Starts at", "01:00:00:00")
  expect tab.is_visible("Free break at 01:04:00:00")
  save_field(tab, "Frame rate", "24 fps")
  expect tab.is_visible("Free break at 01:05:00:00")
}

test "a break stays through a new length or start, if the lists are on the same frames" {
  opened = Project {
    ..plain(start: "01:00:00:00", shots: "5:00"),
    scenes: [Span { start: 500, end: 600, label: "Titles" }],
    breaks: [Break { frame: 6000, tier: 0 }],  // It was left there, off the cut.
  }

  (length, start, expected) = each(
    ("10:03", "01:00:00:00", "01:04:00:00"),
    ("10:00", "00:59:58:00", "01:03:58:00"),
    ("10:03", "00:59:58:00", "01:03:58:00"),
  )
  tab = open_example(project: opened)
  tab.click("Edit the lists")
  tab.type("Length", length)
  tab.type("Starts at", start)
  tab.click("Place the breaks")
  if start != opened.sources.start { tab.click("Keep their timecodes") }
  expect breaks(tab) == ["Free {expected}"]
}

test "a new start moves no break if the lists are shifted to match, and otherwise picks afresh" {
  (shots, expected) = each(("01:05:00:00", "01:04:00:00"), ("01:05:10:00", "01:05:10:00"))
  lists = Sources { ..mastered.sources, shots: "10:05:00:00" }
  breaks = [Break { frame: 6000, tier: 0 }]  // It was left there, off the cut.
  tab = open_example(project: Project { sources: lists, plans: [one_break], breaks })
  tab.click("Edit the lists")
  tab.type("Starts at", "01:00:00:00")
  tab.type("List of shot changes", shots)
  tab.click("Place the breaks")
  expect tab.is_visible("Free break at {expected}")
}

// The better cut, at 5:00.48, is in a pause that has no whole second.
fn two_cuts(dialogue: Str) -> Project { plain(shots: "300.48\n360.2", dialogue: dialogue) }

test "the page picks a break that has a cue point, but leaves one that was put elsewhere" {
  tab = open_example(project: two_cuts("3:00 5:00.2 A\n5:00.8 6:00 B\n6:00.4 7:00 C"))
  expect tab.is_visible("Free break at 00:06:00:05") and cue_points_file(tab) == "Free: 360\n"
  tab.click("Move to the previous pause")
  expect tab.is_visible("Free break at 00:05:00:12, pinned")
  tab.click("Unpin")
  enter(tab, "Longest act of Free", "6:30")
  expect cue_points_file(tab) == ""
  expect tab.is_visible("Free break at 00:05:00:12") and tab.downloads().size == 1
  tab.click("Choose again")
  expect tab.is_visible("Free break at 00:06:00:05")
}

test "a break that a scene moved stays when the scene goes, though it has no cue point" {
  tab = open_example(project: two_cuts("3:00 5:00.2 A\n5:00.8 6:00 B\n6:00.4 7:00 C"))
  expect tab.is_visible("Free break at 00:06:00:05")
  protect(tab, "Vigil", "5:50", "6:10")
  expect tab.is_visible("Free break at 00:05:00:12")
  tab.click("Stop protecting Vigil")
  expect tab.is_visible("Free break at 00:05:00:12")
  expect cue_points_file(tab) == "" and tab.has_text(css("body"), "00:05:00:12 has no cue point")
  tab.click("Choose again")
  expect tab.is_visible("Free break at 00:06:00:05")
}

test "if no break could have a cue point, one is placed anyway, and only that file is refused" {
  tab = open_example(project: two_cuts("3:00 5:00.2 A\n5:00.8 7:00 B"))
  expect cue_points_file(tab) == "" and tab.has_text(css("body"), "00:05:00:12 has no cue point")
  expect cue_sheet_file(tab).lines()[1].starts_with("Free,1,00:05:00:12,")
  expect playlist_file(tab).contains("00:05:00:12") and tab.downloads().size == 2
}
