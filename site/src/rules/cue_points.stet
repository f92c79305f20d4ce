// The ad server can only stop an episode on a whole second by the clock. This file finds one for
// each break, which keeps out of speech, dissolves and protected scenes just as the break does.
import ./placement { Placement }
import ./span { Span }
import ./timecode { Rate, one_second }

// Why a placement has no cue points. Each case has the frames of the breaks that are at fault.
pub type NoCuePoint = hemmed_in(frame: Int) | same_second(first: Int, second: Int)

// How long after a frame's start a second comes, in units of which a second has 1000 * rate.base.
pub spec fn lag(second: Int, frame: Int, rate: Rate) -> Int {
  second * 1000 * rate.base - frame * rate.period_ms
}

spec fn is_beside(second: Int, frame: Int, rate: Rate) -> Bool {
  lag(second, frame, rate).abs() < 1000 * rate.base
}

spec fn is_nearest(second: Int, frame: Int, rate: Rate) -> Bool {
  -500 * rate.base <= lag(second, frame, rate) < 500 * rate.base
}

// Whether stopping at this second would leave a span begun and not finished.
pub spec fn interrupts(second: Int, spans: [Span], rate: Rate) -> Bool {
  any span in spans {
    lag(second, span.start, rate) > 0 and lag(second, span.end, rate) < 0
  }
}

// One plan's cue points, in order.
pub fn for_plan(placement: Placement, plan: Size, rate: Rate) -> List<Int> {
  spec breaks = placement.frames(plan)
  spec spans = placement.brief.unbreakable

  // Each break has one. It doesn't depend on the plan, so a shared break has the same one in all.
  claim if succeeds {
    result.size == breaks.size
      and every i, frame in breaks { for_break(frame, spans, rate) == some(result[i]) }
  }

  // Viewers get each lot of ads at a time of its own, close to its break, and nobody is cut off.
  claim if succeeds {
    (every i in 1..result.size { result[i - 1] < result[i] }) and every i, second in result {
      is_beside(second, breaks[i], rate) and not interrupts(second, spans, rate)
    }
  }

  // They're refused only for the reason that's given.
  claim if fails :hemmed_in(frame) { breaks.has(frame) and for_break(frame, spans, rate) is none }
  claim if fails :same_second(first, second) {
    breaks.has(first)
      and breaks.has(second)
      and first < second
      and for_break(first, spans, rate) == for_break(second, spans, rate)
  }

  frames = placement.frames(plan)
  var seconds = List<Int>()
  for i, frame in frames {
    second =
      for_break(frame, placement.brief.unbreakable, rate) else fail NoCuePoint.hemmed_in(frame)
    if i > 0 and second <= seconds[i - 1] { fail NoCuePoint.same_second(frames[i - 1], frame) }
    seconds.push(second)
  }

  seconds
}

// The nearest second, or the one on the break's other side if the nearest is inside something.
pub fn for_break(frame: Int, unbreakable: [Span], rate: Rate) -> Int? {
  claim if result is some(second) {
    is_beside(second, frame, rate) and not interrupts(second, unbreakable, rate)
  }

  // The nearest is passed over only if it cuts something, and there's none only if both do.
  claim every second: Int {
    if not interrupts(second, unbreakable, rate) {
      (if is_nearest(second, frame, rate) { result == some(second) })
        and if is_beside(second, frame, rate) { result is not none }
    }
  }

  nearest = rate.nearest_second(frame)
  if not cuts_into(nearest, unbreakable, rate) { return nearest }

  // A break that's exactly on its second has no other side.
  (before, after) = frames_around(nearest, rate)
  other = if frame < after {
    nearest - 1
  } else if frame > before {
    nearest + 1
  } else {
    return none
  }

  if cuts_into(other, unbreakable, rate) { none } else { other }
}

// The frames of the breaks that can't have their nearest second.
pub fn displaced(placement: Placement, rate: Rate) -> List<Int> {
  placement.breaks
    .map(each => each.frame)
    .filter(frame => cuts_into(rate.nearest_second(frame), placement.brief.unbreakable, rate))
}

// Whether the server would be partway through one of these spans if it stopped at this second.
fn cuts_into(second: Int, spans: [Span], rate: Rate) -> Bool {
  (before, after) = frames_around(second, rate)
  spans.any(span => span.overlaps(before, after))
}

// The frame boundaries on either side of a second. They're the same one, except at the rates where
// a second can fall partway through a frame.
pub fn frames_around(second: Int, rate: Rate) -> (Int, Int) {
  (rate.frame_at(second * one_second, :down), rate.frame_at(second * one_second, :up))
}
