import test_tabs { BrowserTab, css, role, wait }
import ../example { example, open_example }
import ../rules/episode { Sources }
import ../rules/project { Project }
import ../rules/timecode { Rate }

with test_tabs

fn lit_part(tab: BrowserTab) -> Text {
  tab.attribute(css(".monitors"), "data-playing") else "stopped"
}

// The monitors' timecodes, to the second.
fn seconds(tab: BrowserTab) -> List<Text> {
  tab.texts(css(".burn-in .timecode")).map(timecode => Text(timecode[3..8]))
}

test "Play runs up to the break, counts down the ads, and goes on from the next frame" {
  tab = open_example()
  tab.click("Play")
  wait(1500ms)
  expect lit_part(tab) == "before" and seconds(tab) == ["02:26", "02:30"]
  expect tab.texts(css(".subtitle")) == ["Who's there?"]
  wait(4530ms)
  expect lit_part(tab) == "ads" and tab.texts(css(".slate strong")) == ["0:15"]
  expect tab.texts(css(".burn-in .timecode")) == ["00:02:29:24", "00:02:30:00"]
  wait(3500ms)
  expect lit_part(tab) == "after" and seconds(tab) == ["02:29", "02:32"]
  expect tab.texts(css(".subtitle")) == ["Only me."]
  wait(3s)
  expect lit_part(tab) == "stopped" and tab.is_visible("Play")
}

test "at any rate, Play runs for five seconds on each side" {
  sources = Sources { ..example.sources, rate: each(Rate.ntsc_film, Rate.thirty) }
  tab = open_example(project: Project { ..example, sources, scenes: [] })
  tab.click("Play")
  var parts = List<Text>()
  for pause in [4900ms, 250ms, 1750ms, 250ms, 4750ms, 250ms] {
    wait(pause)
    parts.push(lit_part(tab))
  }

  expect parts.join(" ") == "before ads ads after after stopped"
}

test "a plan that has no break there plays straight through" {
  tab = open_example()
  tab.click(role(:tab, "Light"))
  tab.click("Play")
  wait(6500ms)
  expect lit_part(tab) == "after" and seconds(tab) == ["02:29", "02:31"]
}

test "it stops when asked, or when the cursor moves" {
  tab = open_example()
  tab.press("space")
  wait(1s)
  expect lit_part(tab) == "before"
  tab.press(each("space", "k", "]"))
  expect lit_part(tab) == "stopped" and tab.is_visible("Play")
}

test "Space still presses a button that has the focus" {
  tab = open_example()
  tab.press_in("Pin", "space")
  expect tab.is_visible("Unpin") and tab.is_visible("Play")
  tab.press_in("Heavy break at 00:02:30:00, pinned", "space")
  expect tab.is_visible("Stop")
}
