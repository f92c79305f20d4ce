import ../example { plain, with_scene_and_pin }
import ./reading_times { read_list_time }
import ./slow_clock { first_frame_of, timecode_of }

fn plan(name: Str, breaks: Size) -> Plan {
  Plan { name, breaks, ad_seconds: 10, shortest_act: 5, longest_act: 90 }
}

fn at(frame: Int, tier: Size) -> Break { Break { frame, tier } }

fn example() -> Project {
  Project {
    sources: Sources { rate: :pal, length: "100", dialogue: "40 60" },
    plans: [plan("Light", 1), plan("Middle", 2), plan("Plan 4", 3)],
    scenes: [Span { start: 2001, end: 2201, label: "Scene 2" }],
    pins: [at(500, 2), at(1000, 0), at(1750, 1)],
    breaks: [at(500, 2), at(1000, 0), at(1750, 1)],
  }
}

fn edited(project: Project, sources: Sources, keep: Keep = :clock_times) -> Project {
  project.with_sources(sources, keep) catch _ { panic("it's well within the episode's day") }
}

fn breaks_of(project: Project) -> List<Break> {
  :placed(placement) =
    project.arrange(project.sources.read() else panic("it reads"), []) else return []
  placement.breaks
}

test "moving a break moves its pin, and leaves the others" {
  moved = example().with_break_moved(at(500, 2), 2300)
  expect moved.pins == [at(1000, 0), at(1750, 1), at(2300, 2)] and breaks_of(moved) == moved.pins
  expect example().with_break_moved(at(500, 2), 1750) == example()
}

test "a removed plan's pins pass to the next heavier one, or go with the heaviest" {
  expect example().without_plan(0).pins == [at(500, 1), at(1000, 0), at(1750, 0)]
  expect example().without_plan(1).pins == [at(500, 1), at(1000, 0), at(1750, 1)]
  expect example().without_plan(2).pins == [at(1000, 0), at(1750, 1)]
  expect example().without_plan(0).without_plan(0).without_plan(0).plans.size == 1
}

test "new plans and scenes get names of their own" {
  expect example().with_heavier_plan().with_heavier_plan().plans.map(each => each.name)
    == ["Light", "Middle", "Plan 4", "Plan 5"]
  expect example().with_scene(Span { start: 1, end: 9 }).scenes.map(each => each.label)
    == ["Scene 3", "Scene 2"]
}

test "at another frame rate, a scene still covers all of its time" {
  changed = edited(example(), Sources { ..example().sources, rate: :thirty })
  expect changed.scenes == [Span { start: 2401, end: 2642, label: "Scene 2" }]
  expect changed.pins.map(pin => pin.frame) == [600, 1200, 2100] and changed.breaks == []
  expect edited(example(), Sources { ..example().sources, title: "New" }).breaks.size == 3
}

test "at another frame rate, a pin goes to the nearest frame" {
  pinned = Project { ..example(), pins: [at(502, 2), at(1003, 0)] }
  changed = edited(pinned, Sources { ..pinned.sources, rate: :thirty })
  expect changed.pins == [at(602, 2), at(1204, 0)]
}

test "a timecode that the new rate lacks gives way outward for a scene, and onward for a pin" {
  (start, end, rate, expected) = each(
    ("00:01:00:27", "00:02:00:27", Rate.pal, "00:01:00:24 00:02:01:00 00:05:01:00"),
    ("00:01:00:00", "00:02:00:01", Rate.ntsc_drop, "00:00:59;29 00:02:00;02 00:05:00;27"),
  )
  frames = [start, end, "00:05:00:27"].filter_map(
    time => read_list_time(time, Timebase { rate: :thirty }, :down)
  )
  project = Project {
    ..example(),
    sources: Sources { rate: :thirty, length: "10:00" },
    scenes: [Span { start: frames[0], end: frames[1] }],
    pins: [at(frames[2], 0)],
  }

  changed = edited(project, Sources { ..project.sources, rate }, keep: :timecodes)
  moved = [changed.scenes[0].start, changed.scenes[0].end, changed.pins[0].frame]
  expect moved.map(frame => rate.timecode(frame)).join(" ") == expected
}

test "between any two rates, kept timecodes agree with the slow model around a minute's edge" {
  (from, to) = (Rate.all[each(0..Rate.all.size)], Rate.all[each(0..Rate.all.size)])
  second = each(540, 600)
  for frame in first_frame_of(second, from) - 8..first_frame_of(second, from) + 3 {
    project = Project {
      ..example(),
      sources: Sources { rate: from },
      scenes: [Span { start: frame, end: frame + 1 }],
      pins: [at(frame, 0)],
    }

    near = List.filled_by(40, i => first_frame_of(second, to) - 20 + i)
    changed = edited(project, Sources { rate: to }, keep: :timecodes)
    (start, end) = (digits(frame, from), digits(frame + 1, from))
    expect changed.scenes[0].start == near.last_where(other => digits(other, to) <= start)
    expect changed.scenes[0].end == near.first_where(other => digits(other, to) >= end)
    expect changed.pins[0].frame == near.first_where(other => digits(other, to) >= start)
  }
}

fn digits(frame: Int, rate: Rate) -> Text { timecode_of(frame, rate).replace(";", ":") }

test "only a new number of breaks picks them afresh" {
  light = example().plans[0]
  expect example().with_plan(0, Plan { ..light, ad_seconds: 9, longest_act: 80 }).breaks
    == example().breaks
  expect example().with_plan(0, Plan { ..light, breaks: 2 }).breaks == []
}

test "at every rate, a fitted plan has acts from half to one and a half times an even share" {
  rate = Rate.all[each(0..Rate.all.size)]
  project = Project { sources: Sources { rate, length: "00:20:00:10" }, plans: [plan("Light", 3)] }
  episode = project.sources.read() else panic("it reads")
  fitted = project.with_plans_fitted([], episode)
  expect fitted.plans.map(each => (each.shortest_act, each.longest_act))
    == [if rate is :ntsc_drop { (149, 449) } else { (150, 451) }]
  expect breaks_of(fitted).size == 3
}

test "a plan whose acts just add up to the episode isn't fitted unasked" {
  exact = Plan { ..plan("Exact", 3), shortest_act: 25, longest_act: 25 }
  plans = [exact, Plan { ..exact, shortest_act: 26 }, Plan { ..exact, longest_act: 24 }]
  project = Project { ..example(), plans }
  fitted = project.with_plans_fitted([], project.sources.read() else panic("it reads"))
  expect fitted.plans.map(each => each.longest_act) == [25, 38, 38]
}

test "a scene that's left past the end of a shorter episode does no harm" {
  shorter =
    edited(example(), Sources { ..example().sources, length: each("76", "00:01:20:01", "85") })
  expect breaks_of(shorter) == example().pins
}

test "a saved project reads back, and a damaged one doesn't" {
  saved = json.encode(example())
  expect Project.from_json(saved) == example()
  expect Project.from_json(saved.replace("40 60", "40 sixty")) is none
  expect Project.from_json(saved.replace(`"tier":2`, `"tier":3`)) is none
  expect Project.from_json(saved.replace("2201", each("1", "2001"))) is none
}

type TensOfMinutes = Int where 0 <= it < 24 * 6
type Frame = Int where 0 <= it < frame_limit

test "any copy that opens can be given new rates and starts, and still opens after each" (
  rate: Rate,
  start: Frame,
  end: Frame,
  pins: List<Frame>,
  changes: List<(Rate, TensOfMinutes?, Keep)>,
) {
  damaged = Project {
    ..example(),
    sources: Sources { ..example().sources, rate },
    scenes: [Span { start: min(start, end), end: max(start, end) + 1 }],
    pins: pins.map(frame => at(frame, frame % 3)),
  }

  var project = Project.from_json(json.encode(damaged)) else return
  for (next, tens, keep) in changes {
    typed = tens.map(count => "{count * 10}:00") else project.sources.start
    sources = Sources { ..project.sources, rate: next, start: typed }
    project = project.with_sources(sources, keep) catch _ { project }
    expect Project.from_json(json.encode(project)) == project
    _ = breaks_of(project)
  }
}

test "a scene at the end of the longest episode still opens, however new rates have pushed it" {
  sources = Sources { rate: :film, length: "04:00:00:00" }
  var project = Project { ..example(), sources, scenes: [Span { start: 0, end: 345_600 }] }
  for _ in 0..50 {
    project = edited(project, Sources { ..sources, rate: :ntsc_film }, keep: :timecodes)
    project = edited(project, sources, keep: :clock_times)
  }

  expect project.scenes[0].end > 360_000 and Project.from_json(json.encode(project)) == project
}

test "at a new start, kept timecodes are the master's, and kept clock times are the same frames" {
  (project, earlier) = (with_scene_and_pin("01:00:00:00"), with_scene_and_pin("00:59:58:00"))
  expect edited(project, earlier.sources) == earlier
  scenes = [Span { start: 3050, end: 4550, label: "Vigil" }]
  expect edited(project, earlier.sources, keep: :timecodes)
    == Project { ..earlier, scenes, pins: [at(7550, 0)] }
}

test "a new start may reach a scene or a pin, but not pass it" {
  project = with_scene_and_pin("01:00:00:00")
  on_scene = plain(start: "01:02:00:00").sources
  past_scene = plain(start: each("01:02:01:00", "01:04:00:00")).sources
  expect edited(project, on_scene, keep: :timecodes).scenes[0].start == 0
  expect project.with_sources(past_scene, :timecodes) fails Misfit.early_scene(_)

  pinned = project.without_scene(0)
  (on_pin, past_pin) = (plain(start: "01:05:00:00").sources, plain(start: "01:05:01:00").sources)
  expect edited(pinned, on_pin, keep: :timecodes).pins == [at(0, 0)]
  expect pinned.with_sources(past_pin, :timecodes) fails Misfit.early_pin(_)
}

test "a timecode that's kept in drop-frame is the master's" {
  sources = Sources { rate: :thirty, length: "10:00", start: "00:59:30:00" }
  project = Project { ..with_scene_and_pin(""), sources, pins: [at(9910, 0)] }
  changed = edited(project, Sources { ..sources, rate: :ntsc_drop }, keep: :timecodes)
  expect changed.pins == [at(9900, 0)] and changed.sources.master().timecode(9900) == "01:05:00;10"
}
