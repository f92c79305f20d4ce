// The episode's length, and what it leaves of an EDL.
import json
import test_tabs { BrowserTab, css, role }
import ./example { one_break, open_example, plain, playlist_file }
import ./rules/episode { Sources }
import ./rules/plan { Plan }
import ./rules/project { Project }

with test_tabs

const two_reels = """
  TITLE: Pilot
  001  A V C 00:00:00:00 00:22:00:00 01:00:00:00 01:22:00:00
  002  B V C 00:00:00:00 00:22:00:00 01:22:00:00 01:44:00:00
  """

fn from_two_reels(length: Str) -> Project {
  Project {
    sources: plain(
      rate: :ntsc_film,
      length: length,
      start: "01:00:00:00",
      shots: two_reels,
    ).sources,
    plans: [Plan { ..one_break, shortest_act: 600, longest_act: 1800 }],
  }
}

// The last frame that the playlist plays.
fn last_frame(tab: BrowserTab) -> Int {
  plan = json.parse(playlist_file(tab)).at("plans").item(0)
  plan.at("acts").item(1).at("last_frame").int()
}

test "a saved length of 44:00 plays all 44 minutes of the master" {
  tab = open_example(project: from_two_reels(each("44:00", "0:44:00")))
  expect tab.is_visible("00:44:00:00 at 23.976 fps") and last_frame(tab) == 63_359
}

test "a length in bare seconds or with a fraction is by the clock" {
  tab = open_example(project: from_two_reels(each("2640", "44:00.0")))
  expect tab.is_visible("00:43:57:09 at 23.976 fps") and last_frame(tab) == 63_296
}

test "a saved length that only fitted by the clock is offered for mending" {
  tab = open_example(project: from_two_reels("4:00:10"))
  tab.click("Mend its lists")
  expect tab.is_visible("Give the episode's length, as 44:00. It can be from a second to 4 hours.")
  tab.type("Length", "4:00:00")
  tab.click("Place the breaks")
  expect tab.is_visible("04:00:00:00 at 23.976 fps")
}

test "the dialog says when the end cuts a picture event short, whichever list is on show" {
  tab = open_example(project: from_two_reels("44:00"))
  tab.click("Edit the lists")
  tab.click(role(:tab, each("Shot changes", "Dialogue")))
  for length in ["44:00", "22:00", "45:00", ""] {
    tab.type("Length", length)
    expect not tab.has_text(css("dialog"), "cut short")
  }

  tab.type("Length", "2640")
  expect tab.is_visible(
    "A picture event of the EDL is cut short. It runs to 01:44:00:00, "
      + "but the episode ends at 01:43:57:09."
  )
  tab.click("Place the breaks")
  expect tab.is_visible("00:43:57:09 at 23.976 fps") and last_frame(tab) == 63_296
}
