// The changes that the editor makes to the plans, the pins and the scenes.
part of project

// Work on the plans or the breaks never takes away a spoken line or a scene's protection.
spec fn Project.protects_as(self, other: Project) -> Bool {
  @sources == other.sources and @scenes == other.scenes
}

// Lets every break that isn't pinned go wherever is best.
pub fn Project.unsettled(self) -> Project {
  claim result.protects_as(self) and result.pins == @pins

  Project { ..self, breaks: [] }
}

pub fn Project.with_plan(self, index: Size, plan: Plan) -> Project {
  claim result.protects_as(self) and result.pins == @pins
  claim if plan.breaks == @plans[index].breaks { result.breaks == @breaks }

  var changed = if plan.breaks == @plans[index].breaks { copy self } else { @unsettled() }
  changed.plans[index] = plan
  changed
}

// Fits these plans to the episode, along with any others whose acts can't add up to it.
pub fn Project.with_plans_fitted(self, indexes: [Size], episode: Episode) -> Project {
  claim result.protects_as(self) and result.pins == @pins
  claim result.breaks == @breaks

  var changed = copy self
  for index, plan in @plans {
    Spacing { breaks, shortest, longest } = plan.spacing(episode.rate)
    adds_up = (breaks + 1) * shortest <= episode.length <= (breaks + 1) * longest
    if indexes.has(index) or not adds_up {
      changed.plans[index] = plan.fitted(episode.length / episode.rate.base)
    }
  }

  changed
}

pub fn Project.with_heavier_plan(self) -> Project {
  claim result.protects_as(self) and result.pins == @pins
  claim result.breaks == @breaks

  if @plans.size == most_plans { return self }
  var number = @plans.size + 1
  while @plans.any(plan => plan.name == "Plan {number}") { number += 1 }
  Project { ..self, plans: @plans + [@plans[@plans.size - 1].heavier("Plan {number}")] }
}

// The plan's own breaks and pins pass to the next heavier one, if there is one.
pub fn Project.without_plan(self, index: Size) -> Project {
  claim result.protects_as(self)
  claim every pin in @pins {
    result.is_pinned(pin.frame) or pin.tier == index == @plans.size - 1
  }

  if @plans.size == 1 { return self }
  plans = @plans[..index] + @plans[index + 1..]
  Project {
    ..self,
    plans,
    pins: renumbered(@pins, index, plans.size),
    breaks: renumbered(@breaks, index, plans.size),
  }
}

fn renumbered(breaks: [Break], removed: Size, plans_left: Size) -> List<Break> {
  breaks
    .map(each => if each.tier > removed { Break { ..each, tier: each.tier - 1 } } else { each })
    .filter(each => each.tier < plans_left)
}

pub fn Project.with_pin(self, pin: Break) -> Project {
  claim result.protects_as(self) and result.pins.has(pin)
  claim every other in @pins { other.frame == pin.frame or result.pins.has(other) }
  claim result.breaks == @breaks

  pins = @pins.filter(other => other.frame != pin.frame) + [pin]
  Project { ..self, pins: pins.sorted_by(each => each.frame) }
}

pub fn Project.without_pins(self, frames: [Int]) -> Project {
  claim result.protects_as(self)
  claim every pin in @pins { result.pins.has(pin) == not frames.has(pin.frame) }
  claim result.breaks == @breaks

  Project { ..self, pins: @pins.filter(pin => not frames.has(pin.frame)) }
}

// Moves a break by hand, which pins it. It can't take the place of another pin. It's no longer one
// of the breaks that should stay, so the others come before its own plans.
pub fn Project.with_break_moved(self, moved: Break, frame: Int) -> Project {
  claim result.protects_as(self)
  claim every pin in @pins { pin.frame == moved.frame or result.pins.has(pin) }
  claim frame == moved.frame or @is_pinned(frame) or result.pins.has(Break { ..moved, frame })
  claim every each in @breaks { each.frame == moved.frame or result.breaks.has(each) }

  if frame == moved.frame or @is_pinned(frame) { return self }
  breaks = @breaks.filter(other => other.frame != moved.frame)
  Project { ..self, breaks }.without_pins([moved.frame]).with_pin(Break { ..moved, frame })
}

// A scene with no name is given one.
pub fn Project.with_scene(self, scene: Span) -> Project {
  claim any added in result.scenes { added.start == scene.start and added.end == scene.end }
  claim every other in @scenes { result.scenes.has(other) }
  claim result == Project { ..self, scenes: result.scenes }

  var number = @scenes.size + 1
  while @scenes.any(other => other.label == "Scene {number}") { number += 1 }
  named = if scene.label.is_blank() { Span { ..scene, label: "Scene {number}" } } else { scene }
  Project { ..self, scenes: (@scenes + [named]).sorted_by(each => each.start) }
}

pub fn Project.with_scene_changed(self, index: Size, scene: Span) -> Project {
  claim result.scenes == @scenes.with_item_at(index, scene)
  claim result == Project { ..self, scenes: result.scenes }

  Project { ..self, scenes: @scenes[..index] + [scene] + @scenes[index + 1..] }
}

pub fn Project.without_scene(self, index: Size) -> Project {
  claim result.scenes == @scenes.without(index)
  claim result == Project { ..self, scenes: result.scenes }

  Project { ..self, scenes: @scenes[..index] + @scenes[index + 1..] }
}
