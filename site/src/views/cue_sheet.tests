import test_tabs { css, role }
import ../example { enter, example, open_example }
import ../rules/episode { Sources }
import ../rules/placement { Break }
import ../rules/project { Project }
import ../rules/timecode { Rate }

with test_tabs

test "the cue sheet gives each break in episode time and in viewing time" {
  tab = open_example()
  expect tab.texts(css(".cue-sheet tbody tr")) == [
    "1 00:02:30:00 00:02:30:00 00:03:00:00 67 –",
    "2 00:05:00:00 00:05:30:00 00:06:00:00 100 Light",
    "3 00:07:30:00 00:08:30:00 00:09:00:00 90 –",
  ]
  expect tab.texts(css(".totals"))
    == ["10:00 of episode and 1:30 of ads take 11:30 to watch on Heavy."]

  tab.click(role(:tab, "Light"))
  expect tab.texts(css(".cue-sheet tbody tr"))
    == ["1 00:05:00:00 00:05:00:00 00:05:20:00 100 Heavy"]
  expect tab.texts(css(".totals"))
    == ["10:00 of episode and 0:20 of ads take 10:20 to watch on Light."]
}

test "at every rate, the page counts ads in seconds of timecode" {
  // Drop-frame has skipped ten labels by 5:00, and twelve by 6:00.
  (rate, frames, episode_time, viewing_time, resumes) = each(
    (Rate.ntsc_film, 24, "00:05:00:00", "00:05:30:00", "00:06:00:00"),
    (Rate.film, 24, "00:05:00:00", "00:05:30:00", "00:06:00:00"),
    (Rate.ntsc_drop, 30, "00:05:00;10", "00:05:30;10", "00:06:00;12"),
    (Rate.ntsc, 30, "00:05:00:00", "00:05:30:00", "00:06:00:00"),
    (Rate.thirty, 30, "00:05:00:00", "00:05:30:00", "00:06:00:00"),
  )
  sources = Sources { title: "Pilot", rate, length: "00:10:00:00" }
  breaks = [(150, 1), (300, 0), (450, 1)].map(((at, tier)) => Break { frame: at * frames, tier })
  tab = open_example(project: Project { sources, plans: example.plans, breaks })
  expect tab.texts(css(".cue-sheet tbody tr"))[1]
    == "2 {episode_time} {viewing_time} {resumes} 60 Light"
  expect tab.has_text(css(".totals"), "and 1:30 of ads take")
  tab.press("]")
  expect tab.texts(css(".clocks dd")) == [episode_time, viewing_time]
}

test "the cue sheet copes with its plan being removed, and with impossible spacing" {
  tab = open_example()
  tab.click(role(:tab, "Heavy"))
  tab.click("Remove Heavy")
  expect tab.texts(css(".cue-sheet tbody tr")) == ["1 00:05:00:00 00:05:00:00 00:05:20:00 100 –"]
  enter(tab, "Breaks of Light", "5")
  expect tab.is_visible("There are no breaks to list until the spacing is possible.")
}
