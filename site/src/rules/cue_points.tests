import ./episode { Sources }
import ./placement { Break, Brief, Spacing }
import ./plan { Plan }
import ./scoring { Pause }
import ./slow_clock { per_second, seconds_beside, speed }
import ./small_briefs { ways_to_keep }

fn spans(ends: [(Int, Int)]) -> List<Span> { ends.map(((start, end)) => Span { start, end }) }

// One plan, with breaks at these frames.
fn placed(frames: [Int], unbreakable: List<Span>) -> Placement {
  spacing = Spacing { breaks: frames.size, shortest: 1, longest: 500_000 }
  brief = Brief { length: 500_000, unbreakable, spacings: [spacing] }
  Placement.checked(brief, frames.map(frame => Break { frame, tier: 0 }))
    else panic("they keep the rules")
}

test "a break gets the nearest second by the clock, and the earlier one at halfway" {
  (rate, frame, second) = each(
    (Rate.pal, 7512, 300),
    (Rate.pal, 7513, 301),
    (Rate.film, 7212, 300),             // 300.5
    (Rate.thirty, 9045, 301),           // 301.5
    (Rate.ntsc_film, 12_000, 500),      // 500.5
    (Rate.ntsc_drop, 15_000, 500),      // 500.5
    (Rate.ntsc, 9006, 301),             // 300.5002
    (Rate.ntsc_film, 345_576, 14_413),  // A second before the longest episode ends.
  )
  expect for_break(frame, [], rate) == second
}

test "if the nearest second is inside something, the break gets its other one" {
  expect for_break(7520, spans([(7520, 7600)]), :pal) == 300
  expect for_break(7505, spans([(7400, 7505)]), :pal) == 301
}

test "a cue point may touch a span at either end, or lie where two meet" {
  expect for_break(7520, spans([(7525, 7600)]), :pal) == 301
  expect for_break(7505, spans([(7400, 7500)]), :pal) == 300
  expect for_break(7500, spans([(7400, 7500), (7500, 7600)]), :pal) == 300
}

test "a second that's partway through a span's first or last frame is inside it" {
  // At 29.97 fps, second 301 is in frame 9020, and second 300 in frame 8991.
  expect for_break(9015, spans([(9020, 9100)]), :ntsc) == 300
  expect for_break(9015, spans([(9021, 9100)]), :ntsc) == 301
  expect for_break(8995, spans([(8900, 8992)]), :ntsc) == 301
  expect for_break(8995, spans([(8900, 8991)]), :ntsc) == 300
}

test "a break in a pause that has no whole second is named" {
  placement = placed([3750, 7510], spans([(7400, 7501), (7524, 7600)]))
  expect for_plan(placement, 0, :pal) fails NoCuePoint.hemmed_in(7510)
}

test "two breaks never get the same second" {
  placement = placed([7505, 7530], spans([(7400, 7505)]))
  expect for_plan(placement, 0, :pal) fails NoCuePoint.same_second(7505, 7530)
}

type Frame = Int where 100 <= it <= 432_000
type Gap = Int where 0 <= it <= 35
type Frames = Int where 1 <= it <= 40

test "a break between two lines gets the nearer of its seconds that cuts neither" (
  frame: Frame,
  gaps: [Gap; 2],
  sizes: [Frames; 2],
) {
  rate = Rate.all[each(0..Rate.all.size)]
  (end, start) = (frame - gaps[0], frame + gaps[1])
  lines = spans([(end - sizes[0], end), (start, start + sizes[1])])
  expect for_break(frame, lines, rate)
    == seconds_beside(frame, rate).first_where(second => not cuts(second, lines, rate))
}

// Whether some of a line has been played by this second, and some is still to come.
fn cuts(second: Int, lines: [Span], rate: Rate) -> Bool {
  (frames, seconds) = speed(rate)
  (finished, begun) = (second * frames / seconds, (second * frames).ceil_div(seconds))
  lines.any(line => begun > line.start and finished < line.end)
}

type Lines = List<(Gap, Frames)> where it.size <= 8

test "frame by frame, the search's runs are the frames that get each second" (
  rate: Rate,
  lines: Lines,
) {
  var speech = List<Span>(), length = 1
  for (gap, size) in lines {
    speech.push(Span { start: length + gap, end: length + gap + size })
    length += gap + size
  }

  runs = runs_by_second(Blocked(speech), length, rate)
  for frame in 1..length {
    (second, last) = (for_break(frame, speech, rate), for_break(frame - 1, speech, rate))
    run = runs.first_where(run => run.has(frame))
    expect (run is none) == (second is none)
    if run is some(found) { expect found.has(frame - 1) == (second == last) }
  }
}

test "two breaks aren't picked where they'd have the same second" {
  // Only seconds 3 and 5 are clear, and the two best pauses are on either side of 3.
  scenes = spans([(0, 60), (61, 75), (75, 90), (91, 125), (125, 175)])
  plans = [Plan { name: "", breaks: 2, ad_seconds: 1, shortest_act: 1, longest_act: 7 }]
  project = Project { sources: Sources { rate: :pal, length: "0:07" }, plans, scenes }
  pauses = [60, 90].map(frame => Pause { frame, points: 100 })
  :placed(placement) = project.arrange(project.sources.read() else panic("it reads"), pauses)
    else panic("there's room")
  expect for_plan(placement, 0, :pal) == [3, 5]
}

type Second = Int where 1 <= it <= 6
type Plans = Int where 1 <= it <= 2

// A pause is two frames long, and is on a whole second or some way after one.
table Lateness | frames: Int {
  on_time      | 0
  a_little     | 9
  a_lot        | 16
}

// Seven seconds that are all protected but for a few pauses, with the editor's marks on some.
data Drama {
  rate: Rate,
  pauses: [(Second, Lateness, u8); 8],
  lighter_breaks: Plans,
  more_breaks: Plans?,
  longest_act: Second,
  pin: (u8, Bool)?,
  previous: [(u8, Bool)?; 2],
}

fn Drama.scored(self) -> List<Pause> {
  (frames, seconds) = speed(@rate)
  @pauses.map(((second, lateness, points)) => Pause {
    frame: second * frames / seconds + lateness.frames,
    points,
  })
}

fn Drama.mark(self, mark: (u8, Bool)) -> Break {
  tier = if mark.1 and @more_breaks is not none { 1 } else { 0 }
  Break { frame: @scored()[mark.0 % 8].frame, tier }
}

fn Drama.project(self) -> Project {
  var scenes = List<Span>(), start = 0
  for end in @scored().map(pause => pause.frame).sorted() + [7 * per_second(@rate)] {
    if start < end { scenes.push(Span { start, end }) }
    start = end + 1
  }

  light = Plan { name: "", breaks: @lighter_breaks, ad_seconds: 1, shortest_act: 1, longest_act: 7 }
  heavy = Plan {
    ..light,
    breaks: light.breaks + (@more_breaks else 0),
    longest_act: 8 - @longest_act,
  }

  Project {
    sources: Sources { rate: @rate, length: "0:07" },
    plans: if @more_breaks is none { [heavy] } else { [light, heavy] },
    scenes,
    pins: [@pin].filter_map(mark => @mark(try mark)),
    breaks: @previous.filter_map(mark => @mark(try mark)).sorted_by(each => each.frame),
  }
}

// Whether each frame that isn't `settled` has a second, which no other has.
fn picks_have_seconds(frames: [Int], settled: [Int], lines: [Span], rate: Rate) -> Bool {
  seconds = frames.map(
    frame => seconds_beside(frame, rate).first_where(second => not cuts(second, lines, rate))
  )
  for i, second in seconds {
    is_own = second is not none and seconds.count(other => other == second) == 1
    if not is_own and not settled.has(frames[i]) { return false }
  }

  true
}

test "the breaks that are picked have cue points, unless no others could have had" (drama: Drama) {
  project = drama.project()
  episode = project.sources.read() else panic("it reads")
  :placed(placement) = project.arrange(episode, drama.scored()) else return
  stayed = project.breaks.filter(each => placement.breaks.has(each))
  settled = (stayed + project.pins).map(each => each.frame)
  expect picks_have_seconds(placement.frames(1), settled, project.scenes, drama.rate)
    == ways_to_keep(placement.brief, stayed)
      .any(frames => picks_have_seconds(frames, settled, project.scenes, drama.rate))

  // No break gives up its place for the sake of a cue point.
  for moved in project.breaks.filter(each => not stayed.has(each)) {
    expect ways_to_keep(placement.brief, stayed + [moved]).is_empty()
  }
}
