import ./span { Span }

// One break in 100 frames, with both acts from 30 to 60 long.
fn one_break(spans: [Span], pins: List<Int> = []) -> List<Int>? {
  windows = [(0, 0), (0, 100), (100, 100)].map(((first, last)) => Window { first, last })
  links = List.filled_by(2, i => Link { from: i, to: i + 1, shortest: 30, longest: 60, pins })
  earliest(windows, links, Ground(Blocked(spans)))
}

test "a mark is pushed later by a long last act, by speech and by a pin" {
  expect one_break([]) == [0, 40, 100]
  expect one_break([Span { start: 35, end: 60 }]) == [0, 60, 100]
  expect one_break([], pins: [52]) == [0, 52, 100]
}

test "a mark steps over the frames that are kept for heavier plans" {
  windows = [Window { first: 0, last: 0 }, Window { first: 0, last: 4 }]
  link = Link { from: 0, to: 1, shortest: 2, longest: 9, heavier_only: [3, 2] }
  expect earliest(windows, [link], Ground(Blocked([]))) == [0, 4]
  expect earliest(windows, [Link { ..link, heavier_only: [2, 3, 4] }], Ground(Blocked([]))) is none
}

test "there's no answer when a mark is pushed too far" {
  expect one_break([Span { start: 35, end: 61 }]) is none
  expect one_break([], pins: [45, 52]) is none
  expect one_break([], pins: [39]) is none
}
