// Where a drag lands. `reach` is how many frames away something can be and still attract it.
import ./blocked { Blocked }
import ./scoring { Pause }
import ./span { Span }

// The points that a pause at the very edge of the reach loses to one right under the pointer.
const distance_cost = 50

pub fn best_pause(frame: Int, reach: Int, pauses: [Pause]) -> Int? {
  near = pauses.filter(pause => (pause.frame - frame).abs() < reach)
  near.max_by(pause => pause.points * reach - distance_cost * (pause.frame - frame).abs())?.frame
}

// A break goes to the best pause in reach, or failing that to the nearest frame that's clear.
pub fn snap_break(frame: Int, reach: Int, pauses: [Pause], blocked: Blocked) -> Int {
  best_pause(frame, reach, pauses) else blocked.nearest_clear(frame)
}

pub fn snap_to_cut(frame: Int, reach: Int, cuts: [Int]) -> Int {
  cuts.filter(cut => (cut - frame).abs() < reach).min_by(cut => (cut - frame).abs()) else frame
}

test "a good pause attracts from further away than a poor one" {
  pauses = [Pause { frame: 100, points: 40 }, Pause { frame: 108, points: 90 }]
  blocked = Blocked([Span { start: 120, end: 140 }])
  expect [85, 97, 102, 125, 133].map(frame => snap_break(frame, 10, pauses, blocked))
    == [85, 100, 108, 120, 140]
}

expect [3, 14, 16].map(frame => snap_to_cut(frame, 6, [10, 20])) == [3, 10, 20]
