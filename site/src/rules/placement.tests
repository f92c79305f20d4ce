const brief = Brief {
  length: 100,
  unbreakable: [Span { start: 40, end: 50 }],
  spacings: [
    Spacing { breaks: 1, shortest: 40, longest: 60 },
    Spacing { breaks: 2, shortest: 20, longest: 40 },
  ],
}

fn accepts(given: Brief, breaks: [(Int, Size)]) -> Bool {
  Placement.checked(given, breaks.map(((frame, tier)) => Break { frame, tier })) is not none
}

test "a break may touch a line, but not split it" {
  expect accepts(brief, [(40, 0), (70, 1)]) and accepts(brief, [(25, 1), (60, 0)])
  expect not accepts(brief, [(41, 0), (70, 1)]) and not accepts(brief, [(49, 0), (70, 1)])
}

test "every act counts, including the first and the last" {
  expect accepts(brief, [(20, 1), (60, 0)]) and accepts(brief, [(40, 0), (80, 1)])
  expect not accepts(brief, [(21, 1), (61, 0)])
  expect not accepts(brief, [(40, 0), (59, 1)])
  expect not accepts(brief, [(50, 0), (70, 1)])
}

test "each plan needs its own number of breaks, in order" {
  expect not accepts(brief, [(40, 0), (60, 0)])
  expect not accepts(brief, [(40, 1), (70, 1)])
  expect not accepts(brief, [(70, 1), (40, 0)])
}

test "a pin needs a break in its own plan, which a lighter plan may share" {
  breaks = [(40, Size(0)), (70, Size(1))]
  expect accepts(Brief { ..brief, pins: [Break { frame: 40, tier: 1 }] }, breaks)
  expect not accepts(Brief { ..brief, pins: [Break { frame: 70, tier: 0 }] }, breaks)
  expect not accepts(Brief { ..brief, pins: [Break { frame: 71, tier: 1 }] }, breaks)
}

expect act_lengths([10, 35], 100) == [10, 25, 65]
