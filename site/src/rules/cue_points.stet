// The ad server can only stop an episode on a whole second by the clock. This file finds one for
// each break, which keeps out of speech, dissolves and protected scenes just as the break does.
import ./placement { Placement }
import ./span { Span }
import ./timecode { Rate }

// Why a placement has no cue points. Each case has the frames of the breaks that are at fault.
pub type NoCuePoint = hemmed_in(frame: Int) | same_second(first: Int, second: Int)

// One plan's cue points, in order.
pub fn for_plan(placement: Placement, plan: Size, rate: Rate) -> List<Int> {
  frames = placement.frames(plan)
  var seconds = List<Int>()
  for i, frame in frames {
    second =
      for_break(frame, placement.brief.unbreakable, rate) else fail NoCuePoint.hemmed_in(frame)
    if i > 0 and second <= seconds[i - 1] { fail NoCuePoint.same_second(frames[i - 1], frame) }
    seconds.push(second)
  }

  seconds
}

// The nearest second, or the one on the break's other side if the nearest is inside something.
pub fn for_break(frame: Int, unbreakable: [Span], rate: Rate) -> Int? {
  nearest = rate.nearest_second(frame)
  if is_clear(nearest, unbreakable, rate) { return nearest }
  error = nearest * 1000 * rate.base - frame * rate.period_ms
  other = nearest - error.sign()
  if is_clear(other, unbreakable, rate) { other } else { none }
}

// The frames of the breaks that can't have their nearest second.
pub fn displaced(placement: Placement, rate: Rate) -> List<Int> {
  placement.breaks
    .map(each => each.frame)
    .filter(frame => not is_clear(rate.nearest_second(frame), placement.brief.unbreakable, rate))
}

// At some rates a second falls partway through a frame, so it's compared by its exact time.
fn is_clear(second: Int, unbreakable: [Span], rate: Rate) -> Bool {
  time = second * 1000 * rate.base
  not unbreakable.any(span => span.start * rate.period_ms < time < span.end * rate.period_ms)
}
