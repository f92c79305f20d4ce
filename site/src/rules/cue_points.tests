import random
import ./episode { Sources }
import ./placement { Break, Brief, Spacing }
import ./plan { Plan }
import ./scoring { Pause }
import ./slow_clock { per_second, seconds_beside, speed }
import ./small_briefs { ways_to_keep }

fn spans(ends: [(Int, Int)]) -> List<Span> { ends.map(((start, end)) => Span { start, end }) }

// One plan, with breaks at these frames.
fn placed(frames: [Int], unbreakable: List<Span>) -> Placement {
  spacing = Spacing { breaks: frames.size, shortest: 1, longest: 500_000 }
  brief = Brief { length: 500_000, unbreakable, spacings: [spacing] }
  Placement.checked(brief, frames.map(frame => Break { frame, tier: 0 }))
    else panic("they keep the rules")
}

test "a break gets the nearest second by the clock, and the earlier one at halfway" {
  (rate, frame, second) = each(
    (Rate.pal, 7512, 300),
    (Rate.pal, 7513, 301),
    (Rate.film, 7212, 300),             // 300.5
    (Rate.thirty, 9045, 301),           // 301.5
    (Rate.ntsc_film, 12_000, 500),      // 500.5
    (Rate.ntsc_drop, 15_000, 500),      // 500.5
    (Rate.ntsc, 9006, 301),             // 300.5002
    (Rate.ntsc_film, 345_576, 14_413),  // A second before the longest episode ends.
  )
  expect for_break(frame, [], rate) == second
}

test "if the nearest second is inside something, the break gets its other one" {
  expect for_break(7520, spans([(7520, 7600)]), :pal) == 300
  expect for_break(7505, spans([(7400, 7505)]), :pal) == 301
}

test "a cue point may touch a span at either end, or lie where two meet" {
  expect for_break(7520, spans([(7525, 7600)]), :pal) == 301
  expect for_break(7505, spans([(7400, 7500)]), :pal) == 300
  expect for_break(7500, spans([(7400, 7500), (7500, 7600)]), :pal) == 300
}

test "a second that's partway through a span's first or last frame is inside it" {
  // At 29.97 fps, second 301 is in frame 9020, and second 300 in frame 8991.
  expect for_break(9015, spans([(9020, 9100)]), :ntsc) == 300
  expect for_break(9015, spans([(9021, 9100)]), :ntsc) == 301
  expect for_break(8995, spans([(8900, 8992)]), :ntsc) == 301
  expect for_break(8995, spans([(8900, 8991)]), :ntsc) == 300
}

test "a break in a pause that has no whole second is named" {
  placement = placed([3750, 7510], spans([(7400, 7501), (7524, 7600)]))
  expect for_plan(placement, 0, :pal) fails NoCuePoint.hemmed_in(7510)
}

test "two breaks never get the same second" {
  placement = placed([7505, 7530], spans([(7400, 7505)]))
  expect for_plan(placement, 0, :pal) fails NoCuePoint.same_second(7505, 7530)
}

type Frame = Int where 100 <= it <= 432_000
type Gap = Int where 0 <= it <= 35
type Frames = Int where 1 <= it <= 40

test "a break between two lines gets the nearer of its seconds that cuts neither" (
  frame: Frame,
  gaps: [Gap; 2],
  sizes: [Frames; 2],
) {
  rate = Rate.all[each(0..Rate.all.size)]
  (end, start) = (frame - gaps[0], frame + gaps[1])
  lines = spans([(end - sizes[0], end), (start, start + sizes[1])])
  expect for_break(frame, lines, rate)
    == seconds_beside(frame, rate).first_where(second => not cuts(second, lines, rate))
}

// Whether some of a line has been played by this second, and some is still to come.
fn cuts(second: Int, lines: [Span], rate: Rate) -> Bool {
  (frames, seconds) = speed(rate)
  (finished, begun) = (second * frames / seconds, (second * frames).ceil_div(seconds))
  lines.any(line => begun > line.start and finished < line.end)
}

type Lines = List<(Gap, Frames)> where it.size <= 8

test "frame by frame, the search's runs are the frames that get each second" (
  rate: Rate,
  lines: Lines,
) {
  var speech = List<Span>(), length = 1
  for (gap, size) in lines {
    speech.push(Span { start: length + gap, end: length + gap + size })
    length += gap + size
  }

  runs = runs_by_second(Blocked(speech), length, rate)
  for frame in 1..length {
    (second, last) = (for_break(frame, speech, rate), for_break(frame - 1, speech, rate))
    run = runs.first_where(run => run.has(frame))
    expect (run is none) == (second is none)
    if run is some(found) { expect found.has(frame - 1) == (second == last) }
  }
}

// Seven seconds at 25 fps, with one plan. The frames that are `tempting` score well.
fn picked(breaks: Size, scenes: [(Int, Int)], tempting: [Int], pins: [Int] = []) -> List<Int> {
  project = Project {
    sources: Sources { rate: :pal, length: "0:07" },
    plans: [Plan { name: "", breaks, ad_seconds: 1, shortest_act: 1, longest_act: 7 }],
    scenes: spans(scenes),
    pins: pins.map(frame => Break { frame, tier: 0 }),
  }

  pauses = tempting.map(frame => Pause { frame, points: 100 })
  :placed(placement) = project.arrange(project.sources.read() else panic("it reads"), pauses)
    else panic("there's room")
  placement.frames(0)
}

test "two breaks aren't picked where they'd have the same second" {
  // Frames 60 and 90 both get second 3, and the only other clear second is 5.
  expect picked(2, [(0, 60), (60, 75), (75, 90), (90, 125), (125, 175)], [60, 90]).has(125)
}

test "two pins that share a second don't cost a third break its own" {
  // Frames 35 and 65 both get second 2, frame 115 has none, and frame 150 is second 6.
  scenes = [(0, 35), (35, 50), (50, 65), (65, 115), (115, 150), (150, 175)]
  expect picked(3, scenes, [115], pins: [35, 65]) == [35, 65, 150]
}

// Seven seconds that are all protected but for a few pauses, with pins and earlier breaks on some.
// A pause is two frames long, and is on a whole second or well between two.
fn drama(seed: u64) -> (Project, List<Pause>) {
  var dice = random.new(seed)
  rate = Rate.all[dice.below(Rate.all.size)]
  (frames, seconds) = speed(rate)
  pauses = List.filled_by(8, _ => Pause {
    frame: (1 + dice.below(5)) * frames / seconds + [0, 0, 7, 17][dice.below(4)],
    points: dice.below(100),
  })

  var scenes = List<Span>(), start = 0
  for end in pauses.map(pause => pause.frame).sorted() + [7 * per_second(rate)] {
    if start < end { scenes.push(Span { start, end }) }
    start = end + 1
  }

  count = 1 + dice.below(3)
  plans = [1, count][dice.below(2)..].map(breaks => Plan {
    name: "",
    breaks,
    ad_seconds: 1,
    shortest_act: 1,
    longest_act: 4 + dice.below(3),
  })

  marks = pauses.map(pause => Break { frame: pause.frame, tier: dice.below(plans.size) })
  project = Project {
    sources: Sources { rate, length: "0:07" },
    plans,
    scenes,
    pins: marks[..dice.below(2)],
    breaks: marks[1..1 + dice.below(3)].sorted_by(each => each.frame),
  }

  (project, pauses)
}

// Whether each frame that isn't `settled` has a second, which no other has.
fn picks_have_seconds(frames: [Int], settled: [Int], lines: [Span], rate: Rate) -> Bool {
  seconds = frames.map(
    frame => seconds_beside(frame, rate).first_where(second => not cuts(second, lines, rate))
  )
  for i, second in seconds {
    is_own = second is not none and seconds.count(other => other == second) == 1
    if not is_own and not settled.has(frames[i]) { return false }
  }

  true
}

// Two breaks seldom meet on a second, so each seed gives many dramas.
test "the breaks that are picked have cue points, unless no others could have had" (seed: u32) {
  for i in 0..20 { check_picks(u64(seed) * 20 + u64(i)) }
}

fn check_picks(seed: u64) {
  (project, pauses) = drama(seed)
  episode = project.sources.read() else panic("it reads")
  :placed(placement) = project.arrange(episode, pauses) else return
  stayed = project.breaks.filter(each => placement.breaks.has(each))
  settled = (stayed + project.pins).map(each => each.frame)
  expect picks_have_seconds(placement.frames(1), settled, project.scenes, episode.rate)
    == ways_to_keep(placement.brief, stayed)
      .any(frames => picks_have_seconds(frames, settled, project.scenes, episode.rate))

  // No break gives up its place for the sake of a cue point.
  for moved in project.breaks.filter(each => not stayed.has(each)) {
    expect ways_to_keep(placement.brief, stayed + [moved]).is_empty()
  }
}
