// What the tests of the project's parts share.

fn plan(name: Str, breaks: Size) -> Plan {
  Plan { name, breaks, ad_seconds: 10, shortest_act: 5, longest_act: 90 }
}

fn at(frame: Int, tier: Size) -> Break { Break { frame, tier } }

fn example() -> Project {
  Project {
    sources: Sources { rate: :pal, length: "100", dialogue: "40 60" },
    plans: [plan("Light", 1), plan("Middle", 2), plan("Plan 4", 3)],
    scenes: [Span { start: 2001, end: 2201, label: "Scene 2" }],
    pins: [at(500, 2), at(1000, 0), at(1750, 1)],
    breaks: [at(500, 2), at(1000, 0), at(1750, 1)],
  }
}

fn edited(project: Project, sources: Sources, keep: Keep = :clock_times) -> Project {
  project.with_sources(sources, keep) catch _ { panic("it's well within the episode's day") }
}

fn breaks_of(project: Project) -> List<Break> {
  :placed(placement) =
    project.arrange(project.sources.read() else panic("it reads"), []) else return []
  placement.breaks
}
