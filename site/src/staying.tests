// Breaks that the editor has previewed stay where they are, and in their plans, if they can.
import test_tabs { BrowserTab, open_tab }
import ./example { cue_points_file, cue_sheet_file, enter, open_example, plain }
import ./rules/episode { Sources }
import ./rules/placement { Break }
import ./rules/project { Project }
import ./rules/span { Span }

with test_tabs

const first_cue_points =
  "Plus: 688,1506\nStandard: 688,1075,1506,2046\n" + "Free: 442,688,1075,1506,1786,2046,2380\n"

// Each row of the cue sheet, as its plan and its timecode.
fn breaks(tab: BrowserTab) -> List<Text> {
  cue_sheet_file(tab).lines()[1..].map(row => {
    cells = row.split(',').list()
    "{cells[0]} {cells[2]}"
  })
}

test "a heavier plan comes and goes, and the others keep their breaks" {
  tab = open_tab("/")
  expect cue_points_file(tab) == first_cue_points
  tab.click("Add a heavier plan")
  added = cue_points_file(tab).strip_prefix("{first_cue_points}Plan 4: ") else ""
  seconds = added.trim().split(',').list()
  expect seconds.size == 8
  expect ["442", "688", "1075", "1506", "1786", "2046", "2380"].all(second => seconds.has(second))
  tab.click("Remove Plan 4")
  expect cue_points_file(tab) == first_cue_points
}

test "a new limit that one break can make room for moves only that one" {
  tab = open_tab("/")
  before = breaks(tab)
  enter(tab, "Shortest act of Standard", "7:00")
  after = breaks(tab)
  landing = after[0].cut(' ').1 else ""
  expect "00:10:21:22" <= landing <= "00:10:55:08"
  expect after == before.map(row => row.replace("00:11:28:02", landing))
  expect after.has("Standard 00:17:55:08") and not after.has("Standard 00:07:21:22")
}

test "a break stays through a new length or start, if the lists are on the same frames" {
  project = Project {
    ..plain(start: "01:00:00:00", shots: "5:00"),
    scenes: [Span { start: 500, end: 600, label: "Titles" }],
    breaks: [Break { frame: 6000, tier: 0 }],  // It was left there, off the cut.
  }

  (length, start, expected) = each(
    ("10:03", "01:00:00:00", "01:04:00:00"),
    ("10:00", "00:59:58:00", "01:03:58:00"),
    ("10:03", "00:59:58:00", "01:03:58:00"),
  )
  tab = open_example(project: project)
  tab.click("Edit the lists")
  tab.type("Length", length)
  tab.type("Starts at", start)
  tab.click("Place the breaks")
  if start != project.sources.start { tab.click("Keep their timecodes") }
  expect breaks(tab) == ["Free {expected}"]
}
