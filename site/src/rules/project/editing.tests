test "moving a break moves its pin, and leaves the others" {
  moved = example().with_break_moved(at(500, 2), 2300)
  expect moved.pins == [at(1000, 0), at(1750, 1), at(2300, 2)] and breaks_of(moved) == moved.pins
  expect example().with_break_moved(at(500, 2), 1750) == example()
}

test "a removed plan's pins pass to the next heavier one, or go with the heaviest" {
  expect example().without_plan(0).pins == [at(500, 1), at(1000, 0), at(1750, 0)]
  expect example().without_plan(1).pins == [at(500, 1), at(1000, 0), at(1750, 1)]
  expect example().without_plan(2).pins == [at(1000, 0), at(1750, 1)]
  expect example().without_plan(0).without_plan(0).without_plan(0).plans.size == 1
}

test "new plans and scenes get names of their own" {
  expect example().with_heavier_plan().with_heavier_plan().plans.map(each => each.name)
    == ["Light", "Middle", "Plan 4", "Plan 5"]
  expect example().with_scene(Span { start: 1, end: 9 }).scenes.map(each => each.label)
    == ["Scene 3", "Scene 2"]
}

test "only a new number of breaks picks them afresh" {
  light = example().plans[0]
  expect example().with_plan(0, Plan { ..light, ad_seconds: 9, longest_act: 80 }).breaks
    == example().breaks
  expect example().with_plan(0, Plan { ..light, breaks: 2 }).breaks == []
}

test "at every rate, a fitted plan has acts from half to one and a half times an even share" {
  rate = Rate.all[each(0..Rate.all.size)]
  project = Project { sources: Sources { rate, length: "00:20:00:10" }, plans: [plan("Light", 3)] }
  episode = project.sources.read() else panic("it reads")
  fitted = project.with_plans_fitted([], episode)
  expect fitted.plans.map(each => (each.shortest_act, each.longest_act))
    == [if rate is :ntsc_drop { (149, 449) } else { (150, 451) }]
  expect breaks_of(fitted).size == 3
}

test "a plan whose acts just add up to the episode isn't fitted unasked" {
  exact = Plan { ..plan("Exact", 3), shortest_act: 25, longest_act: 25 }
  plans = [exact, Plan { ..exact, shortest_act: 26 }, Plan { ..exact, longest_act: 24 }]
  project = Project { ..example(), plans }
  fitted = project.with_plans_fitted([], project.sources.read() else panic("it reads"))
  expect fitted.plans.map(each => each.longest_act) == [25, 38, 38]
}
