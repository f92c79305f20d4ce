// What the search has to know to pick breaks that have cue points. A `held` frame has a pin or a
// break that stays, which keeps its place whether it has a cue point or not.
import ./blocked { Blocked }
import ./cue_points { for_break, frames_around }
import ./earliest { Ground }
import ./span { Span }
import ./timecode { Rate, one_second }

// Whether each of these breaks has a second to itself, leaving aside those that are held.
pub fn have_cue_points(frames: [Int], held: [Int], unbreakable: [Span], rate: Rate) -> Bool {
  seconds = frames.map(frame => for_break(frame, unbreakable, rate))
  for i, second in seconds {
    is_own = second is not none and seconds.count(other => other == second) == 1
    if not is_own and not held.has(frames[i]) { return false }
  }

  true
}

// The ground on which every break has a second to itself, unless it's held.
pub fn ground_with_cue_points(blocked: Blocked, held: [Int], length: Int, rate: Rate) -> Ground {
  runs = runs_by_second(blocked, length, rate)

  // The search also puts a mark on the episode's end.
  allowed = runs + (held + [length]).map(frame => Span { start: frame, end: frame + 1 })

  // Two held breaks may share a second. That leaves no room there for a third.
  room_for_one = runs.filter(run => {
    inside = held.filter(frame => run.has(frame))
    inside.min() == inside.max()
  })

  Ground {
    blocked: Blocked(blocked.stretches + gaps_between(allowed)),
    room_for_one: Blocked(room_for_one),
  }
}

// Spans that keep a break off every frame between these runs, the first of which starts at 0.
fn gaps_between(runs: [Span]) -> List<Span> {
  var gaps = List<Span>(), reached = 0
  for run in runs.sorted_by(run => run.start) {
    // A break may touch a span. So to rule out `reached`, the span starts on the frame before it.
    if run.start > reached { gaps.push(Span { start: reached - 1, end: run.start }) }
    reached = max(reached, run.end)
  }

  gaps
}

// For each second that the server can stop at, the frames that `for_break` would give it to.
fn runs_by_second(blocked: Blocked, length: Int, rate: Rate) -> List<Span> {
  var runs = List<Span>()
  for second in 0..=rate.nearest_second(length) + 1 {
    if cuts_into_blocked(second, blocked, rate) { continue }

    // It has the frames up to halfway to a neighbor, or all the way to one that's ruled out.
    (time, half) = (second * one_second, one_second / 2)
    reach_back = if cuts_into_blocked(second - 1, blocked, rate) { one_second } else { half }
    start = rate.frame_at(time - reach_back, :down) + 1
    end = if cuts_into_blocked(second + 1, blocked, rate) {
      rate.frame_at(time + one_second, :up)
    } else {
      rate.frame_at(time + half, :down) + 1
    }

    if start < length {
      runs.push(Span { start: max(start, 0), end: min(end, length) })
    }
  }

  runs
}

// The same as `cue_points.cuts_into`, but quick enough to ask of every second of an episode.
fn cuts_into_blocked(second: Int, blocked: Blocked, rate: Rate) -> Bool {
  (before, after) = frames_around(second, rate)
  blocked.overlaps(before, after)
}
