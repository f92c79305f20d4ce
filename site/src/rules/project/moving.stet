// Moves the scenes and pins to a new frame rate or start.
part of project

// What scenes and pins keep at a new frame rate or a new start. Only the editor knows which she
// meant. Timecodes are the master's, and clock times count from the first frame.
pub type Keep = timecodes | clock_times

// What stops them being kept. One that's too late would keep the project from being opened again.
pub type Misfit = early_scene(Span) | early_pin(Break) | too_late

fn Keep.convert(self, frame: Int, from: Timebase, to: Timebase, rounding: Rounding) -> Int {
  require 0 <= frame <= frame_limit
  claim never panics
  claim if from == to { result == frame }
  claim if only_drifts(self, from, to) and frame <= from.rate.frames_in((latest_hours - 1) * 3600) {
    0 <= result <= to.rate.frames_in(latest_hours * 3600)
  }

  claim if result < 0 {
    self is :timecodes and from.timecode_parts(frame) < to.timecode_parts(0)
  }

  claim if self is :timecodes and result >= 0 {
    if rounding is :down {
      is_last_until(result, to, from.timecode_parts(frame))
    } else {
      is_first_from(result, to, from.timecode_parts(frame))
    }
  }

  match self {
    :timecodes => from.convert_timecode(frame, to, rounding)
    :clock_times => from.rate.convert(frame, to.rate, rounding)
  }
}

// Whether frames only drift a little, as they do at a new rate.
spec fn only_drifts(keep: Keep, from: Timebase, to: Timebase) -> Bool {
  keep is :clock_times or (from.start == to.start and to.timecode_parts(0) == (to.start, 0))
}

fn Keep.convert_scene(self, scene: Span, from: Timebase, to: Timebase) -> Span {
  require scene.end <= frame_limit and @convert(scene.start, from, to, :down) >= 0
  claim never panics
  claim result.start == @convert(scene.start, from, to, :down)
  claim result.end == @convert(scene.end, from, to, :up)

  (start, end) = (@convert(scene.start, from, to, :down), @convert(scene.end, from, to, :up))

  // The ends stay in order, because timecodes do at both rates.
  proof timecodes_go_up(from, scene.start, scene.end)
  proof timecodes_go_up(to, start, end)
  Span { start, end, label: scene.label }
}

// Whether the editor has to say what to keep.
pub fn Project.is_moved_by(self, master: Timebase) -> Bool {
  master != @sources.master() and not (@scenes.is_empty() and @pins.is_empty())
}

// The project with these sources, and its scenes and pins moved to suit. Whether the breaks are
// still wanted is for `with_sources` to say.
fn Project.moved_to(self, sources: Sources, keep: Keep) -> Project {
  spec before = @sources.master()
  spec after = sources.master()
  claim never panics
  claim if succeeds {
    result.sources == sources
      and result.plans == @plans
      and result.breaks == @breaks
      and result.opening == @opening
      and result.scenes.size == @scenes.size
      and result.pins.size == @pins.size
      and are_within(latest_hours, result.scenes, result.pins, after.rate)
  }

  // Nothing in the first 23 hours is refused, unless it's to keep its timecode at another start.
  claim if are_within(latest_hours - 1, @scenes, @pins, before.rate)
      and (keep is :clock_times or before.start == after.start) {
    succeeds
  }

  // A scene or a pin is said to be too early only if its timecode is before the new start.
  claim if fails :early_scene(scene) {
    @scenes.has(scene) and before.timecode_parts(scene.start) < after.timecode_parts(0)
  }

  claim if fails :early_pin(pin) {
    @pins.has(pin) and before.timecode_parts(pin.frame) < after.timecode_parts(0)
  }

  // When she isn't asked, nothing moves.
  claim if succeeds and not @is_moved_by(after) {
    result.scenes == @scenes and result.pins == @pins
  }

  // A pin stays in its plan, at its timecode or the next, or at the frame nearest to its time.
  claim if succeeds {
    every i, pin in @pins {
      moved = result.pins[i]
      error = moved.frame * after.rate.period_ms * before.rate.base
        - pin.frame * before.rate.period_ms * after.rate.base
      moved.tier == pin.tier and match keep {
        :timecodes => is_first_from(moved.frame, after, before.timecode_parts(pin.frame))
        :clock_times => 2 * error.abs() <= after.rate.period_ms * before.rate.base
      }
    }
  }

  // No moment of a protected scene loses its protection, in the terms that were chosen.
  claim if succeeds {
    every i, scene in @scenes {
      moved = result.scenes[i]
      match keep {
        :timecodes => is_last_until(moved.start, after, before.timecode_parts(scene.start))
          and is_first_from(moved.end, after, before.timecode_parts(scene.end))
        :clock_times => is_no_later(moved.start, after.rate, scene.start, before.rate)
          and is_no_later(scene.end, before.rate, moved.end, after.rate)
      }
    }
  }

  (from, to) = (@sources.master(), sources.master())
  if @scenes.first_where(scene => keep.convert(scene.start, from, to, :down) < 0) is some(scene) {
    fail Misfit.early_scene(scene)
  }

  if @pins.first_where(pin => keep.convert(pin.frame, from, to, :nearest) < 0) is some(pin) {
    fail Misfit.early_pin(pin)
  }

  scenes = @scenes.map(scene => keep.convert_scene(scene, from, to))
  pins = @pins.map(pin => Break { ..pin, frame: keep.convert(pin.frame, from, to, :nearest) })
  if not are_within(latest_hours, scenes, pins, to.rate) { fail Misfit.too_late }
  prove every pin in pins { 0 <= pin.frame <= frame_limit and pin.tier < @plans.size }
  Project { ..self, sources, scenes, pins }
}

spec fn is_first_from(frame: Int, master: Timebase, timecode: (Int, Int)) -> Bool {
  timecode <= master.timecode_parts(frame)
    and ((frame == 0 and master.start == 0) or master.timecode_parts(frame - 1) < timecode)
}

spec fn is_last_until(frame: Int, master: Timebase, timecode: (Int, Int)) -> Bool {
  master.timecode_parts(frame) <= timecode < master.timecode_parts(frame + 1)
}

// Compares two frames by the clock, each at its own rate.
spec fn is_no_later(frame: Int, rate: Rate, other: Int, other_rate: Rate) -> Bool {
  frame * rate.period_ms * other_rate.base <= other * other_rate.period_ms * rate.base
}
