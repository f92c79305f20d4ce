import random
import ./cue_points { Frames, Gap, spans }
import ./episode { Sources }
import ./placement { Break }
import ./plan { Plan }
import ./project { Project }
import ./scoring { Pause }
import ./slow_clock { cuts, per_second, seconds_beside, speed }
import ./small_briefs { ways_to_keep }

type Lines = List<(Gap, Frames)> where it.size <= 8

test "frame by frame, the search's runs are the frames that get each second" (
  rate: Rate,
  lines: Lines,
) {
  var speech = List<Span>(), length = 1
  for (gap, size) in lines {
    speech.push(Span { start: length + gap, end: length + gap + size })
    length += gap + size
  }

  runs = runs_by_second(Blocked(speech), length, rate)
  for frame in 1..length {
    (second, last) = (for_break(frame, speech, rate), for_break(frame - 1, speech, rate))
    run = runs.first_where(run => run.has(frame))
    expect (run is none) == (second is none)
    if run is some(found) { expect found.has(frame - 1) == (second == last) }
  }
}

// Seven seconds at 25 fps, with one plan. The frames that are `tempting` score well.
fn picked(breaks: Size, scenes: [(Int, Int)], tempting: [Int], pins: [Int] = []) -> List<Int> {
  project = Project {
    sources: Sources { rate: :pal, length: "0:07" },
    plans: [Plan { name: "", breaks, ad_seconds: 1, shortest_act: 1, longest_act: 7 }],
    scenes: spans(scenes),
    pins: pins.map(frame => Break { frame, tier: 0 }),
  }

  pauses = tempting.map(frame => Pause { frame, points: 100 })
  :placed(placement) = project.arrange(project.sources.read() else panic("it reads"), pauses)
    else panic("there's room")
  placement.frames(0)
}

test "two breaks aren't picked where they'd have the same second" {
  // Frames 60 and 90 both get second 3, and the only other clear second is 5.
  expect picked(2, [(0, 60), (60, 75), (75, 90), (90, 125), (125, 175)], [60, 90]).has(125)
}

test "two pins that share a second don't cost a third break its own" {
  // Frames 35 and 65 both get second 2, frame 115 has none, and frame 150 is second 6.
  scenes = [(0, 35), (35, 50), (50, 65), (65, 115), (115, 150), (150, 175)]
  expect picked(3, scenes, [115], pins: [35, 65]) == [35, 65, 150]
}

// Seven seconds that are all protected but for a few pauses, with pins and earlier breaks on some.
// A pause is two frames long, and is on a whole second or well between two.
fn drama(seed: u64) -> (Project, List<Pause>) {
  var dice = random.new(seed)
  rate = Rate.all[dice.below(Rate.all.size)]
  (frames, seconds) = speed(rate)
  pauses = List.filled_by(8, _ => Pause {
    frame: (1 + dice.below(5)) * frames / seconds + [0, 0, 7, 17][dice.below(4)],
    points: dice.below(100),
  })

  var scenes = List<Span>(), start = 0
  for end in pauses.map(pause => pause.frame).sorted() + [7 * per_second(rate)] {
    if start < end { scenes.push(Span { start, end }) }
    start = end + 1
  }

  count = 1 + dice.below(3)
  plans = [1, count][dice.below(2)..].map(breaks => Plan {
    name: "",
    breaks,
    ad_seconds: 1,
    shortest_act: 1,
    longest_act: 4 + dice.below(3),
  })

  marks = pauses.map(pause => Break { frame: pause.frame, tier: dice.below(plans.size) })
  project = Project {
    sources: Sources { rate, length: "0:07" },
    plans,
    scenes,
    pins: marks[..dice.below(2)],
    breaks: marks[1..1 + dice.below(3)].sorted_by(each => each.frame),
  }

  (project, pauses)
}

// Whether each frame that isn't `settled` has a second, which no other has.
fn picks_have_seconds(frames: [Int], settled: [Int], lines: [Span], rate: Rate) -> Bool {
  seconds = frames.map(
    frame => seconds_beside(frame, rate).first_where(second => not cuts(second, lines, rate))
  )
  for i, second in seconds {
    is_own = second is not none and seconds.count(other => other == second) == 1
    if not is_own and not settled.has(frames[i]) { return false }
  }

  true
}

// Two breaks seldom meet on a second, so each seed gives many dramas.
test "the breaks that are picked have cue points, unless no others could have had" (seed: u32) {
  for i in 0..20 { check_picks(u64(seed) * 20 + u64(i)) }
}

fn check_picks(seed: u64) {
  (project, pauses) = drama(seed)
  episode = project.sources.read() else panic("it reads")
  :placed(placement) = project.arrange(episode, pauses) else return
  stayed = project.breaks.filter(each => placement.breaks.has(each))
  settled = (stayed + project.pins).map(each => each.frame)
  expect picks_have_seconds(placement.frames(1), settled, project.scenes, episode.rate)
    == ways_to_keep(placement.brief, stayed)
      .any(frames => picks_have_seconds(frames, settled, project.scenes, episode.rate))

  // No break gives up its place for the sake of a cue point.
  for moved in project.breaks.filter(each => not stayed.has(each)) {
    expect ways_to_keep(placement.brief, stayed + [moved]).is_empty()
  }
}
