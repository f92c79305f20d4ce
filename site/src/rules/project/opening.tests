test "a saved project reads back, and a damaged one doesn't" {
  saved = json.encode(example())
  expect Project.from_json(saved) == example()
  expect Project.from_json(saved.replace("40 60", "40 sixty")) is none
  expect Project.from_json(saved.replace(`"tier":2`, `"tier":3`)) is none
  expect Project.from_json(saved.replace("2201", each("1", "2001"))) is none
}

type TensOfMinutes = Int where 0 <= it < 24 * 6

type Frame = Int where 0 <= it < frame_limit

test "any copy that opens can be given new rates and starts, and still opens after each" (
  rate: Rate,
  start: Frame,
  end: Frame,
  pins: List<Frame>,
  changes: List<(Rate, TensOfMinutes?, Keep)>,
) {
  damaged = Project {
    ..example(),
    sources: Sources { ..example().sources, rate },
    scenes: [Span { start: min(start, end), end: max(start, end) + 1 }],
    pins: pins.map(frame => at(frame, frame % 3)),
  }

  var project = Project.from_json(json.encode(damaged)) else return
  for (next, tens, keep) in changes {
    typed = tens.map(count => "{count * 10}:00") else project.sources.start
    sources = Sources { ..project.sources, rate: next, start: typed }
    project = project.with_sources(sources, keep) catch _ { project }
    expect Project.from_json(json.encode(project)) == project
    _ = breaks_of(project)
  }
}

test "a scene at the end of the longest episode still opens, however new rates have pushed it" {
  sources = Sources { rate: :film, length: "04:00:00:00" }
  var project = Project { ..example(), sources, scenes: [Span { start: 0, end: 345_600 }] }
  for _ in 0..50 {
    project = edited(project, Sources { ..sources, rate: :ntsc_film }, keep: :timecodes)
    project = edited(project, sources, keep: :clock_times)
  }

  expect project.scenes[0].end > 360_000 and Project.from_json(json.encode(project)) == project
}
