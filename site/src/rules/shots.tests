import ../example { pilot_edl }

const master = Timebase { rate: :pal, start: 3600 }
const length = 15_000

fn dissolve(start: Int, end: Int) -> Span { Span { start, end, label: "Dissolve" } }

// Each event is a reel, a transition, and its record in and out in seconds from the start.
fn shots_of(events: [(Str, Str, Int, Int)]) -> Shots {
  var text = "TITLE: Pilot"
  for (reel, transition, from, to) in events {
    record = "{master.timecode(from * 25)} {master.timecode(to * 25)}"
    text.add("\n001 {reel} V {transition} 00:00:00:00 00:00:00:00 {record}")
  }

  from_edl(text, master, length)
}

test "an EDL gives its cuts and its dissolves, and leaves out its leader" {
  text = pilot_edl.replace("D    050", each("D    050", "W001 050"))
  expect from_edl(text, master, length) == Shots {
    cuts: [3750, 11_250, 11_300],
    mistakes: [],
    dissolves: [dissolve(7475, 7525), dissolve(11_225, 11_250)],
    left_out: 1,
  }
}

test "the end of a fade to black is a shot change even if the fade back up starts there" {
  shots = shots_of([("A", "C", 0, 10), ("BL", "D 025", 10, 11), ("B", "D 025", 11, 600)])
  expect shots.cuts == [275] and shots.dissolves == [dissolve(250, 275), dissolve(275, 300)]
}

test "a dissolve of no frames is a cut, and one that outlasts its event is kept whole" {
  shots = shots_of([("A", "C", 0, 10), ("B", "D 000", 10, 20), ("C", "D 100", 20, 21)])
  expect shots.cuts == [250, 525] and shots.dissolves == [dissolve(500, 600)]
}

test "only the part of a dissolve that's inside the episode is kept" {
  shots = shots_of([
    ("A", "D 025", -9, -1),
    ("B", "D 050", -1, 599),
    ("BL", "D 050", 599, 610),
    ("A", "D 025", 610, 620),
  ])
  expect shots.dissolves == [dissolve(0, 25), dissolve(14_975, length)]
  expect shots.cuts == [] and shots.left_out == 2 and shots.refusal is none
}

test "a fade up from the first frame leaves nothing out" {
  expect shots_of([("BL", "C", 0, 0), ("A", "D 025", 0, 600)]).left_out == 0
}

test "an EDL with no picture inside the episode is refused, saying where its picture starts" {
  expect from_edl(pilot_edl, Timebase { rate: :pal }, length).refusal
    == "The EDL has no picture inside the episode. Its picture starts at 00:59:52:00."
  expect shots_of([("A", "C", 600, 610), ("A", "C", 5, 5), ("A", "C", -8, 0)]).refusal
    == "The EDL has no picture inside the episode. Its picture starts at 00:59:52:00."
  expect shots_of([]).refusal == "The EDL has no picture events."
}
