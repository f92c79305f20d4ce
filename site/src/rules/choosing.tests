import ./placement { Spacing }
import ./small_briefs { Sketch, can_be_kept }
import ./span { Span }

const loose = Brief {
  length: 1000,
  unbreakable: [],
  spacings: [
    Spacing { breaks: 1, shortest: 100, longest: 900 },
    Spacing { breaks: 3, shortest: 100, longest: 400 },
  ],
}

fn chosen(brief: Brief, pauses: [(Int, Int)], previous: [(Int, Size)] = []) -> List<(Int, Size)> {
  outcome = choose(
    brief,
    pauses.map(((frame, points)) => Pause { frame, points }),
    previous: previous.map(((frame, tier)) => Break { frame, tier }),
  )
  :placed(placement) = outcome else return []
  placement.breaks.map(each => (each.frame, each.tier))
}

test "with nothing to choose between, the breaks are spaced evenly" {
  expect chosen(loose, []) == [(250, 1), (500, 0), (750, 1)]
}

test "a better pause wins if it's near, but not if it's far" {
  pauses = [(105, 100), (250, 60), (500, 60), (540, 90), (730, 95), (770, 50)]
  expect chosen(loose, pauses) == [(250, 1), (540, 0), (730, 1)]
}

test "a break is put between pauses when only that keeps the spacing" {
  tight = Brief { ..loose, spacings: [Spacing { breaks: 1, shortest: 490, longest: 510 }] }
  brief = Brief { ..tight, unbreakable: [Span { start: 480, end: 507 }] }
  expect chosen(brief, [(480, 100), (520, 100)]) == [(507, 0)]
}

test "breaks stay where they were, unless a rule moves them" {
  previous = [(150, Size(1)), (420, Size(0)), (800, Size(1))]
  pauses = [(250, 100), (500, 100), (750, 100)]
  expect chosen(loose, pauses, previous: previous) == previous

  protected = Brief { ..loose, unbreakable: [Span { start: 790, end: 810 }] }
  expect chosen(protected, pauses, previous: previous) == [(150, 1), (420, 0), (750, 1)]
}

test "a break that stays isn't handed to another plan" {
  previous = [(250, Size(0)), (500, Size(1)), (800, Size(1))]
  protected = Brief { ..loose, unbreakable: [Span { start: 790, end: 810 }] }
  expect chosen(protected, [], previous: previous) == [(250, 0), (500, 1), (750, 1)]
}

test "breaks are found whenever some would keep the rules" (
  sketch: Sketch,
  pauses: List<(u8, u8)>,
  previous: List<(u8, u8)>,
) {
  drawn = sketch.brief()
  for count in 0..=drawn.pins.size {
    brief = Brief { ..drawn, pins: drawn.pins[..count] }
    found = chosen(
      brief,
      pauses.map(((frame, points)) => (Int(frame) % 16, Int(points))),
      previous: previous.map(((frame, tier)) => (Int(frame) % 16, Size(tier) % 3)),
    )
    expect found.is_empty() == not can_be_kept(brief)
  }
}
