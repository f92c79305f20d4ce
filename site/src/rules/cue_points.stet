// The ad server can only stop an episode on a whole second by the clock. This file finds one for
// each break, which keeps out of speech, dissolves and protected scenes just as the break does.
import ./blocked { Blocked }
import ./earliest { Ground }
import ./episode { Episode }
import ./placement { Placement }
import ./project { Project }
import ./span { Span }
import ./timecode { Rate }

// Why a placement has no cue points. Each case has the frames of the breaks that are at fault.
pub type NoCuePoint = hemmed_in(frame: Int) | same_second(first: Int, second: Int)

// How long after a frame's start a second comes, in units of which a second has 1000 * rate.base.
spec fn lag(second: Int, frame: Int, rate: Rate) -> Int {
  second * 1000 * rate.base - frame * rate.period_ms
}

spec fn is_beside(second: Int, frame: Int, rate: Rate) -> Bool {
  lag(second, frame, rate).abs() < 1000 * rate.base
}

spec fn is_nearest(second: Int, frame: Int, rate: Rate) -> Bool {
  -500 * rate.base <= lag(second, frame, rate) < 500 * rate.base
}

// Whether stopping at this second would leave a span begun and not finished.
spec fn interrupts(second: Int, spans: [Span], rate: Rate) -> Bool {
  any span in spans {
    lag(second, span.start, rate) > 0 and lag(second, span.end, rate) < 0
  }
}

// One plan's cue points, in order.
pub fn for_plan(placement: Placement, plan: Size, rate: Rate) -> List<Int> {
  spec breaks = placement.frames(plan)
  spec spans = placement.brief.unbreakable

  // Each break has one. It doesn't depend on the plan, so a shared break has the same one in all.
  claim if succeeds {
    result.size == breaks.size
      and every i, frame in breaks { for_break(frame, spans, rate) == some(result[i]) }
  }

  // Viewers get each lot of ads at a time of its own, close to its break, and nobody is cut off.
  claim if succeeds {
    (every i in 1..result.size { result[i - 1] < result[i] }) and every i, second in result {
      is_beside(second, breaks[i], rate) and not interrupts(second, spans, rate)
    }
  }

  // They're refused only for the reason that's given.
  claim if fails :hemmed_in(frame) { breaks.has(frame) and for_break(frame, spans, rate) is none }
  claim if fails :same_second(first, second) {
    breaks.has(first)
      and breaks.has(second)
      and first < second
      and for_break(first, spans, rate) == for_break(second, spans, rate)
  }

  frames = placement.frames(plan)
  var seconds = List<Int>()
  for i, frame in frames {
    second =
      for_break(frame, placement.brief.unbreakable, rate) else fail NoCuePoint.hemmed_in(frame)
    if i > 0 and second <= seconds[i - 1] { fail NoCuePoint.same_second(frames[i - 1], frame) }
    seconds.push(second)
  }

  seconds
}

// This goes from the editor's project to the server, which stops only inside the episode, and never
// in a line, a dissolve or a protected scene.
pub proof fn the_server_cuts_nothing(
  project: Project,
  episode: Episode,
  placement: Placement,
  plan: Size,
) {
  require plan < project.plans.size and placement.brief == project.brief(episode)

  spec rate = episode.rate
  claim if for_plan(placement, plan, rate) returns seconds {
    every second in seconds { second > 0 and lag(second, episode.length, rate) < 0 }
  }

  claim if for_plan(placement, plan, rate) returns seconds {
    every second in seconds {
      not interrupts(second, episode.lines, rate)
        and not interrupts(second, episode.dissolves, rate)
    }
  }

  claim if for_plan(placement, plan, rate) returns seconds {
    every second in seconds { not interrupts(second, project.scenes, rate) }
  }

  // An act lasts at least a second, so rounding can't take a break past either end of the episode.
  frames = placement.frames(plan)
  prove if frames.size > 0 {
    frames[0] >= rate.base and frames[frames.size - 1] <= episode.length - rate.base
  }
}

// The nearest second, or the one on the break's other side if the nearest is inside something.
pub fn for_break(frame: Int, unbreakable: [Span], rate: Rate) -> Int? {
  claim if result is some(second) {
    is_beside(second, frame, rate) and not interrupts(second, unbreakable, rate)
  }

  // The nearest is passed over only if it cuts something, and there's none only if both do.
  claim every second: Int {
    if not interrupts(second, unbreakable, rate) {
      (if is_nearest(second, frame, rate) { result == some(second) })
        and if is_beside(second, frame, rate) { result is not none }
    }
  }

  nearest = rate.nearest_second(frame)
  if is_clear(nearest, unbreakable, rate) { return nearest }
  error = nearest * 1000 * rate.base - frame * rate.period_ms
  other = nearest - error.sign()
  if is_clear(other, unbreakable, rate) { other } else { none }
}

// The frames of the breaks that can't have their nearest second.
pub fn displaced(placement: Placement, rate: Rate) -> List<Int> {
  placement.breaks
    .map(each => each.frame)
    .filter(frame => not is_clear(rate.nearest_second(frame), placement.brief.unbreakable, rate))
}

// Whether each break has a second to itself, leaving aside those that are `settled`.
pub fn suit_the_server(frames: [Int], settled: [Int], unbreakable: [Span], rate: Rate) -> Bool {
  seconds = frames.map(frame => for_break(frame, unbreakable, rate))
  for i, second in seconds {
    is_own = second is not none and seconds.count(other => other == second) == 1
    if not is_own and not settled.has(frames[i]) { return false }
  }

  true
}

// The ground on which every break has a second to itself, unless it's at a `settled` frame.
pub fn ground(blocked: Blocked, settled: [Int], length: Int, rate: Rate) -> Ground {
  runs = runs_by_second(blocked, length, rate)
  open = runs + (settled + [length]).map(frame => Span { start: frame, end: frame + 1 })
  var hemmed_in = List<Span>(), reached = 0
  for run in open.sorted_by(run => run.start) {
    if run.start > reached { hemmed_in.push(Span { start: reached - 1, end: run.start }) }
    reached = max(reached, run.end)
  }

  // Two settled breaks may share a second. That leaves no room there for a third.
  single = runs.filter(run => {
    inside = settled.filter(frame => run.has(frame))
    inside.min() == inside.max()
  })

  Ground { blocked: Blocked(blocked.stretches + hemmed_in), single: Blocked(single) }
}

// For each clear second, the frames of the episode that `for_break` would give it to.
fn runs_by_second(blocked: Blocked, length: Int, rate: Rate) -> List<Span> {
  var runs = List<Span>()
  for second in 0..=rate.nearest_second(length) + 1 {
    if not is_free(second, blocked, rate) { continue }

    // It has the frames up to halfway to a clear neighbor, or all the way to one that isn't.
    (time, half) = (second * 1_000_000, 500_000)
    from = if is_free(second - 1, blocked, rate) { time - half } else { time - 2 * half }
    start = rate.frame_at(from, :down) + 1
    end = if is_free(second + 1, blocked, rate) {
      rate.frame_at(time + half, :down) + 1
    } else {
      rate.frame_at(time + 2 * half, :up)
    }

    if start < length {
      runs.push(Span { start: max(start, 0), end: min(end, length) })
    }
  }

  runs
}

// As `is_clear`, but it looks at just the one stretch that could have the second.
fn is_free(second: Int, blocked: Blocked, rate: Rate) -> Bool {
  frame = rate.frame_at(second * 1_000_000, :down)
  stretch = blocked.stretches.get(blocked.stretches.partition_point(span => span.end <= frame))
    else return true
  is_clear(second, [stretch], rate)
}

// At some rates a second falls partway through a frame, so it's compared by its exact time.
fn is_clear(second: Int, unbreakable: [Span], rate: Rate) -> Bool {
  time = second * 1000 * rate.base
  not unbreakable.any(span => span.start * rate.period_ms < time < span.end * rate.period_ms)
}
