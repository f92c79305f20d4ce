import ./span { Span }

// One break in 100 frames, with both acts from 30 to 60 long.
fn one_break(spans: [Span], pins: List<Int> = []) -> List<Int>? {
  windows = [(0, 0), (0, 100), (100, 100)].map(((first, last)) => Window { first, last })
  links = List.filled_by(2, i => Link { from: i, to: i + 1, shortest: 30, longest: 60, pins })
  earliest(windows, links, Blocked(spans))
}

test "a mark is pushed later by a long last act, by speech and by a pin" {
  expect one_break([]) == [0, 40, 100]
  expect one_break([Span { start: 35, end: 60 }]) == [0, 60, 100]
  expect one_break([], pins: [52]) == [0, 52, 100]
}

test "there's no answer when a mark is pushed too far" {
  expect one_break([Span { start: 35, end: 61 }]) is none
  expect one_break([], pins: [45, 52]) is none
  expect one_break([], pins: [39]) is none
}
