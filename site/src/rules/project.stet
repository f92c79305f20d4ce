// The document that the editor works on, and the changes that she can make to it.
import json { Json }
import ./choosing { Outcome }
import ./edl { is_edl, stated_dissolve }
import ./episode { Episode, Sources }
import ./placement { Break, Brief, Spacing, act_lengths, plans_nest }
import ./plan { Plan, most_plans }
import ./roles { stated_times }
import ./scoring { Pause }
import ./span { Span }
import ./timebase { Timebase, timecodes_go_up }
import ./timecode { Rate, Rounding }
import ./tokens { lines_of }

// This is later than any episode's end. It keeps a damaged file's numbers from overflowing.
const frame_limit = 10_000_000

// A scene or a pin may be left past the end of a shortened episode, and a new frame rate or start
// may take it further. But no time after this can be typed, so a copy that has one is damaged.
const latest_hours = 24

// `plans` go from lightest to heaviest, and `scenes` are the protected ones. `breaks` are those
// that were last placed. They're only a wish, which is checked afresh before anything is shown.
// `opening` changes whenever another episode is pasted or opened, however alike the two are.
pub data Project {
  sources: Sources,
  plans: List<Plan>,
  scenes: List<Span> = [],
  pins: List<Break> = [],
  breaks: List<Break> = [],
  opening: u32 = 0,
}
  where 1 <= plans.size <= most_plans
    and scenes.all(scene => scene.end <= frame_limit)
    and (pins + breaks).all(each => 0 <= each.frame <= frame_limit and each.tier < plans.size)

pub Project is Json

// Reads a saved project, unless it's damaged.
pub fn Project.from_json(text: Str) -> Project? {
  project = try decode(text)
  if project.sources.read() is none { none } else { project }
}

// Reads a saved project whose only fault is in its lists. An earlier version of the page may have
// let a line through that's now marked, and that mustn't cost the editor her work.
pub fn Project.unmended(text: Str) -> Project? {
  project = try decode(text)
  if project.sources.read() is none { project } else { none }
}

fn decode(text: Str) -> Project? {
  project = try json.try_decode<Project>(text)
  if are_within(latest_hours, project.scenes, project.pins, project.sources.rate) {
    project
  } else {
    none
  }
}

fn are_within(hours: Int, scenes: [Span], pins: [Break], rate: Rate) -> Bool {
  last = rate.frames_in(hours * 3600)
  scenes.all(scene => scene.end <= last) and pins.all(pin => pin.frame <= last)
}

// This project, as another episode that takes the place of `last`.
pub fn Project.replacing(self, last: Project) -> Project {
  claim result.opening != last.opening and result == Project { ..self, opening: result.opening }

  Project { ..self, opening: last.opening +% 1 }
}

pub fn Project.brief(self, episode: Episode) -> Brief {
  // Only speech, dissolves and scenes keep a break away. Music never does.
  claim every span in result.unbreakable {
    episode.lines.has(span)
      or episode.dissolves.has(span)
      or any scene in @scenes { scene.start <= span.start and span.end <= scene.end }
  }

  // None of them is left out, and nor is any plan.
  claim every span in episode.lines + episode.dissolves { result.unbreakable.has(span) }
  claim every scene in @scenes {
    scene.start >= episode.length or any span in result.unbreakable {
      span.start == scene.start and span.end == min(scene.end, episode.length)
    }
  }

  claim result.length == episode.length and result.spacings.size == @plans.size
  claim every i, plan in @plans {
    result.spacings[i].shortest == plan.shortest_act * episode.rate.base
  }

  scenes = @scenes
    .filter(scene => scene.start < episode.length)
    .map(scene => Span { start: scene.start, end: min(scene.end, episode.length) })
  Brief {
    length: episode.length,
    unbreakable: episode.lines + episode.dissolves + scenes,
    spacings: @plans.map(plan => plan.spacing(episode.rate)),
    pins: @pins,
  }
}

pub fn Project.arrange(self, episode: Episode, pauses: [Pause]) -> Outcome {
  // Nobody is cut off in the middle of a line, and no protected scene is interrupted.
  claim if result is :placed(placement) {
    every each in placement.breaks {
      (every line in episode.lines { not (line.start < each.frame < line.end) })
        and every scene in @scenes { not (scene.start < each.frame < scene.end) }
    }
  }

  // No dissolve or wipe is cut in two.
  claim if result is :placed(placement) {
    every each in placement.breaks {
      every dissolve in episode.dissolves { not (dissolve.start < each.frame < dissolve.end) }
    }
  }

  // Each plan gets the breaks that it asks for, and none of the editor's pins is dropped.
  claim if result is :placed(placement) {
    (every i, plan in @plans { placement.frames(i).size == plan.breaks })
      and every pin in @pins { placement.frames(pin.tier).has(pin.frame) }
  }

  // Every act lasts as long as its plan allows, in seconds, and together they make the episode.
  claim if result is :placed(placement) {
    placement.brief.length == episode.length and every i, plan in @plans {
      every act in act_lengths(placement.frames(i), episode.length) {
        plan.shortest_act * episode.rate.base <= act <= plan.longest_act * episode.rate.base
      }
    }
  }

  choosing.choose(@brief(episode), episode.rate, pauses, previous: @breaks)
}

// This goes from the pasted text to the breaks: none falls between the two times that a line of the
// dialogue starts with, whatever the lines around it are and whichever way the list counts.
pub proof fn pasted_speech_is_unbroken(project: Project, pauses: [Pause]) {
  spec counting = project.sources.timebase(project.sources.origins.dialogue)
  claim if project.sources.read() returns some(episode)
      and project.arrange(episode, pauses) returns :placed(placement) {
    every line in lines_of(project.sources.dialogue) {
      if stated_times(line, counting) is some((start, end)) {
        every each in placement.breaks { not (start < each.frame < end) }
      }
    }
  }
}

// Nor does one fall inside the frames that a line of an EDL gives to a dissolve or a wipe.
pub proof fn pasted_dissolves_are_unbroken(project: Project, pauses: [Pause]) {
  claim if is_edl(project.sources.shots)
      and project.sources.read() returns some(episode)
      and project.arrange(episode, pauses) returns :placed(placement) {
    every line in lines_of(project.sources.shots) {
      if stated_dissolve(line, episode.master()) is some((start, end)) {
        every each in placement.breaks { not (start < each.frame < end) }
      }
    }
  }
}

// What scenes and pins keep at a new frame rate or a new start. Only the editor knows which she
// meant. Timecodes are the master's, and clock times count from the first frame.
pub type Keep = timecodes | clock_times

// What stops them being kept. One that's too late would keep the project from being opened again.
pub type Misfit = early_scene(Span) | early_pin(Break) | too_late

fn Keep.convert(self, frame: Int, from: Timebase, to: Timebase, rounding: Rounding) -> Int {
  require 0 <= frame <= frame_limit
  claim never panics
  claim if from == to { result == frame }
  claim if only_drifts(self, from, to) and frame <= from.rate.frames_in((latest_hours - 1) * 3600) {
    0 <= result <= to.rate.frames_in(latest_hours * 3600)
  }

  claim if result < 0 {
    self is :timecodes and from.timecode_parts(frame) < to.timecode_parts(0)
  }

  claim if self is :timecodes and result >= 0 {
    if rounding is :down {
      is_last_until(result, to, from.timecode_parts(frame))
    } else {
      is_first_from(result, to, from.timecode_parts(frame))
    }
  }

  match self {
    :timecodes => from.convert_timecode(frame, to, rounding)
    :clock_times => from.rate.convert(frame, to.rate, rounding)
  }
}

// Whether frames only drift a little, as they do at a new rate.
spec fn only_drifts(keep: Keep, from: Timebase, to: Timebase) -> Bool {
  keep is :clock_times or (from.start == to.start and to.timecode_parts(0) == (to.start, 0))
}

fn Keep.convert_scene(self, scene: Span, from: Timebase, to: Timebase) -> Span {
  require scene.end <= frame_limit and @convert(scene.start, from, to, :down) >= 0
  claim never panics
  claim result.start == @convert(scene.start, from, to, :down)
  claim result.end == @convert(scene.end, from, to, :up)

  (start, end) = (@convert(scene.start, from, to, :down), @convert(scene.end, from, to, :up))

  // The ends stay in order, because timecodes do at both rates.
  proof timecodes_go_up(from, scene.start, scene.end)
  proof timecodes_go_up(to, start, end)
  Span { start, end, label: scene.label }
}

// Whether the editor has to say what to keep.
pub fn Project.is_moved_by(self, master: Timebase) -> Bool {
  master != @sources.master() and not (@scenes.is_empty() and @pins.is_empty())
}

// Unless only the title or the length has changed, the breaks are chosen afresh.
pub fn Project.with_sources(self, sources: Sources, keep: Keep) -> Project {
  spec before = @sources.master()
  spec after = sources.master()
  claim never panics
  claim if succeeds {
    result.sources == sources
      and result.plans == @plans
      and result.opening == @opening
      and result.scenes.size == @scenes.size
      and result.pins.size == @pins.size
      and are_within(latest_hours, result.scenes, result.pins, after.rate)
  }

  // Nothing in the first 23 hours is refused, unless it's to keep its timecode at another start.
  claim if are_within(latest_hours - 1, @scenes, @pins, before.rate)
      and (keep is :clock_times or before.start == after.start) {
    succeeds
  }

  // A scene or a pin is said to be too early only if its timecode is before the new start.
  claim if fails :early_scene(scene) {
    @scenes.has(scene) and before.timecode_parts(scene.start) < after.timecode_parts(0)
  }

  claim if fails :early_pin(pin) {
    @pins.has(pin) and before.timecode_parts(pin.frame) < after.timecode_parts(0)
  }

  // The breaks aren't thrown away while the lists are read just as they were.
  claim if succeeds
      and sources == Sources { ..@sources, title: sources.title, length: sources.length } {
    result.breaks == @breaks
  }

  // When she isn't asked, nothing moves.
  claim if succeeds and not @is_moved_by(after) {
    result.scenes == @scenes and result.pins == @pins
  }

  // A pin stays in its plan, at its timecode or the next, or at the frame nearest to its time.
  claim if succeeds {
    every i, pin in @pins {
      moved = result.pins[i]
      error = moved.frame * after.rate.period_ms * before.rate.base
        - pin.frame * before.rate.period_ms * after.rate.base
      moved.tier == pin.tier and match keep {
        :timecodes => is_first_from(moved.frame, after, before.timecode_parts(pin.frame))
        :clock_times => 2 * error.abs() <= after.rate.period_ms * before.rate.base
      }
    }
  }

  // No moment of a protected scene loses its protection, in the terms that were chosen.
  claim if succeeds {
    every i, scene in @scenes {
      moved = result.scenes[i]
      match keep {
        :timecodes => is_last_until(moved.start, after, before.timecode_parts(scene.start))
          and is_first_from(moved.end, after, before.timecode_parts(scene.end))
        :clock_times => is_no_later(moved.start, after.rate, scene.start, before.rate)
          and is_no_later(scene.end, before.rate, moved.end, after.rate)
      }
    }
  }

  (from, to) = (@sources.master(), sources.master())
  if @scenes.first_where(scene => keep.convert(scene.start, from, to, :down) < 0) is some(scene) {
    fail Misfit.early_scene(scene)
  }

  if @pins.first_where(pin => keep.convert(pin.frame, from, to, :nearest) < 0) is some(pin) {
    fail Misfit.early_pin(pin)
  }

  scenes = @scenes.map(scene => keep.convert_scene(scene, from, to))
  pins = @pins.map(pin => Break { ..pin, frame: keep.convert(pin.frame, from, to, :nearest) })
  if not are_within(latest_hours, scenes, pins, to.rate) { fail Misfit.too_late }
  prove every pin in pins { 0 <= pin.frame <= frame_limit and pin.tier < @plans.size }
  is_same_cut = Sources { ..sources, title: @sources.title, length: @sources.length } == @sources
  Project { ..self, sources, scenes, pins, breaks: if is_same_cut { @breaks } else { [] } }
}

// The start only names frames. So if it has changed since `last`, or the way that a list counts
// has, and the lists are still on the same frames, then they aren't new, and the breaks are kept.
pub fn Project.with_breaks_kept(self, last: Project) -> Project {
  claim result == self or result == Project { ..self, breaks: last.breaks }

  if @sources.start == last.sources.start and @sources.origins == last.sources.origins {
    return self
  }

  now = @sources.read() else return self
  then = Sources { ..last.sources, length: @sources.length }.read() else return self
  is_same = Episode { ..now, start: then.start } == then and @plans == last.plans
  if is_same { Project { ..self, breaks: last.breaks } } else { self }
}

// If timecodes are kept, a frame can't take a break if its timecode was inside a scene.
pub proof fn protected_timecodes_stay_so(project: Project, sources: Sources, frame: Size) {
  spec before = project.sources.master()
  spec after = sources.master()
  spec timecode = after.timecode_parts(frame)
  claim if project.with_sources(sources, :timecodes) returns changed {
    every i, scene in project.scenes {
      if before.timecode_parts(scene.start) < timecode < before.timecode_parts(scene.end) {
        changed.scenes[i].is_split_at(frame)
      }
    }
  }

  prove every other: Size {
    (frame < other) == (timecode < after.timecode_parts(other))
      and (other < frame) == (after.timecode_parts(other) < timecode)
  } by {
    timecodes_go_up(after, frame, other)
  }
}

spec fn is_first_from(frame: Int, master: Timebase, timecode: (Int, Int)) -> Bool {
  timecode <= master.timecode_parts(frame)
    and ((frame == 0 and master.start == 0) or master.timecode_parts(frame - 1) < timecode)
}

spec fn is_last_until(frame: Int, master: Timebase, timecode: (Int, Int)) -> Bool {
  master.timecode_parts(frame) <= timecode < master.timecode_parts(frame + 1)
}

// Compares two frames by the clock, each at its own rate.
spec fn is_no_later(frame: Int, rate: Rate, other: Int, other_rate: Rate) -> Bool {
  frame * rate.period_ms * other_rate.base <= other * other_rate.period_ms * rate.base
}

// Work on the plans or the breaks never takes away a spoken line or a scene's protection.
spec fn Project.protects_as(self, other: Project) -> Bool {
  @sources == other.sources and @scenes == other.scenes
}

// Lets every break that isn't pinned go wherever is best.
pub fn Project.unsettled(self) -> Project {
  claim result.protects_as(self) and result.pins == @pins

  Project { ..self, breaks: [] }
}

pub fn Project.with_plan(self, index: Size, plan: Plan) -> Project {
  claim result.protects_as(self) and result.pins == @pins
  claim if plan.breaks == @plans[index].breaks { result.breaks == @breaks }

  var changed = if plan.breaks == @plans[index].breaks { copy self } else { @unsettled() }
  changed.plans[index] = plan
  changed
}

// Fits these plans to the episode, along with any others whose acts can't add up to it.
pub fn Project.with_plans_fitted(self, indexes: [Size], episode: Episode) -> Project {
  claim result.protects_as(self) and result.pins == @pins
  claim result.breaks == @breaks

  var changed = copy self
  for index, plan in @plans {
    Spacing { breaks, shortest, longest } = plan.spacing(episode.rate)
    adds_up = (breaks + 1) * shortest <= episode.length <= (breaks + 1) * longest
    if indexes.has(index) or not adds_up {
      changed.plans[index] = plan.fitted(episode.length / episode.rate.base)
    }
  }

  changed
}

pub fn Project.with_heavier_plan(self) -> Project {
  claim result.protects_as(self) and result.pins == @pins
  claim result.breaks == @breaks

  if @plans.size == most_plans { return self }
  var number = @plans.size + 1
  while @plans.any(plan => plan.name == "Plan {number}") { number += 1 }
  Project { ..self, plans: @plans + [@plans[@plans.size - 1].heavier("Plan {number}")] }
}

// The plan's own breaks and pins pass to the next heavier one, if there is one.
pub fn Project.without_plan(self, index: Size) -> Project {
  claim result.protects_as(self)
  claim every pin in @pins {
    result.is_pinned(pin.frame) or pin.tier == index == @plans.size - 1
  }

  if @plans.size == 1 { return self }
  plans = @plans[..index] + @plans[index + 1..]
  Project {
    ..self,
    plans,
    pins: renumbered(@pins, index, plans.size),
    breaks: renumbered(@breaks, index, plans.size),
  }
}

fn renumbered(breaks: [Break], removed: Size, plans_left: Size) -> List<Break> {
  breaks
    .map(each => if each.tier > removed { Break { ..each, tier: each.tier - 1 } } else { each })
    .filter(each => each.tier < plans_left)
}

pub fn Project.is_pinned(self, frame: Int) -> Bool { @pins.any(pin => pin.frame == frame) }

// A lighter plan than the pin's may have the same break, but nothing holds it there.
pub fn Project.is_pinned_in(self, plan: Size, frame: Int) -> Bool {
  @pins.any(pin => pin.frame == frame and pin.tier <= plan)
}

// A break that's shown as pinned in a plan stays in that plan, however the rest are chosen.
pub proof fn shown_pins_hold(
  project: Project,
  episode: Episode,
  pauses: [Pause],
  plan: Size,
  frame: Int,
) {
  claim if project.is_pinned_in(plan, frame)
      and project.arrange(episode, pauses) returns :placed(placement) {
    placement.frames(plan).has(frame)
  }

  // A heavier plan has the breaks of the pin's own.
  if project.arrange(episode, pauses) returns :placed(placed) {
    prove every pin in project.pins {
      if pin.tier <= plan { placed.frames(plan).has(pin.frame) }
    } by {
      if pin.tier <= plan { plans_nest(placed, pin.tier, plan) }
    }
  }
}

pub fn Project.with_pin(self, pin: Break) -> Project {
  claim result.protects_as(self) and result.pins.has(pin)
  claim every other in @pins { other.frame == pin.frame or result.pins.has(other) }
  claim result.breaks == @breaks

  pins = @pins.filter(other => other.frame != pin.frame) + [pin]
  Project { ..self, pins: pins.sorted_by(each => each.frame) }
}

pub fn Project.without_pins(self, frames: [Int]) -> Project {
  claim result.protects_as(self)
  claim every pin in @pins { result.pins.has(pin) == not frames.has(pin.frame) }
  claim result.breaks == @breaks

  Project { ..self, pins: @pins.filter(pin => not frames.has(pin.frame)) }
}

// Moves a break by hand, which pins it. It can't take the place of another pin. It's no longer one
// of the breaks that should stay, so the others come before its own plans.
pub fn Project.with_break_moved(self, moved: Break, frame: Int) -> Project {
  claim result.protects_as(self)
  claim every pin in @pins { pin.frame == moved.frame or result.pins.has(pin) }
  claim frame == moved.frame or @is_pinned(frame) or result.pins.has(Break { ..moved, frame })
  claim every each in @breaks { each.frame == moved.frame or result.breaks.has(each) }

  if frame == moved.frame or @is_pinned(frame) { return self }
  breaks = @breaks.filter(other => other.frame != moved.frame)
  Project { ..self, breaks }.without_pins([moved.frame]).with_pin(Break { ..moved, frame })
}

// A scene with no name is given one.
pub fn Project.with_scene(self, scene: Span) -> Project {
  claim any added in result.scenes { added.start == scene.start and added.end == scene.end }
  claim every other in @scenes { result.scenes.has(other) }
  claim result == Project { ..self, scenes: result.scenes }

  var number = @scenes.size + 1
  while @scenes.any(other => other.label == "Scene {number}") { number += 1 }
  named = if scene.label.is_blank() { Span { ..scene, label: "Scene {number}" } } else { scene }
  Project { ..self, scenes: (@scenes + [named]).sorted_by(each => each.start) }
}

pub fn Project.with_scene_changed(self, index: Size, scene: Span) -> Project {
  claim result.scenes == @scenes.with_item_at(index, scene)
  claim result == Project { ..self, scenes: result.scenes }

  Project { ..self, scenes: @scenes[..index] + [scene] + @scenes[index + 1..] }
}

pub fn Project.without_scene(self, index: Size) -> Project {
  claim result.scenes == @scenes.without(index)
  claim result == Project { ..self, scenes: result.scenes }

  Project { ..self, scenes: @scenes[..index] + @scenes[index + 1..] }
}
