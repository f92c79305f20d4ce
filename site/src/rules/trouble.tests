import ./placement { Spacing }
import ./small_briefs { Sketch, can_be_kept }

fn trouble(spacings: [(Size, Int, Int)], spans: [(Int, Int)] = [], pins: [Break] = []) -> Trouble? {
  brief = Brief {
    length: 100,
    unbreakable: spans.map(((start, end)) => Span { start, end }),
    spacings: spacings.map(((breaks, shortest, longest)) => Spacing { breaks, shortest, longest }),
    pins,
  }

  diagnose(brief, Blocked(brief.unbreakable))
}

fn pin(frame: Int) -> Break { Break { frame, tier: 0 } }

test "spacing that fits to the frame is no trouble, and one frame more is" {
  expect trouble([(3, 25, 25)]) is none
  expect trouble([(3, 26, 40)]) == :too_many(0)
  expect trouble([(1, 1, 99), (3, 10, 24)]) == :too_few(1)
  expect trouble([(3, 1, 30)], spans: [(30, 50), (45, 60)]) is none
  expect trouble([(3, 1, 30)], spans: [(30, 50), (45, 61)])
    == :no_pause(0, Span { start: 30, end: 61 })
}

test "a lighter plan can't have more breaks" {
  expect trouble([(3, 1, 99), (2, 1, 99)]) == :out_of_order(0)
}

test "only the plans that clash are named" {
  expect trouble([(1, 45, 55), (3, 1, 99)], spans: [(44, 56)]) == :clash([0])
  expect trouble([(1, 45, 55), (2, 1, 99), (2, 30, 36)]) == :clash([0, 2])
}

test "only the pins that clash are named" {
  expect trouble([(3, 20, 40)], pins: [pin(25), pin(50), pin(60)]) == :pins([pin(50), pin(60)])
  expect trouble([(1, 1, 99)], spans: [(40, 60)], pins: [pin(50)]) == :pin_blocked(pin(50))
  expect trouble([(1, 1, 99)], pins: [pin(100)]) == :pin_blocked(pin(100))
}

test "trouble is reported just when no set of breaks keeps the rules" (sketch: Sketch) {
  drawn = sketch.brief()
  for count in 0..=drawn.pins.size {
    brief = Brief { ..drawn, pins: drawn.pins[..count] }
    found = diagnose(brief, Blocked(brief.unbreakable))
    expect (found is none) == can_be_kept(brief)
    if found is some(:pins(pins)) {
      expect not can_be_kept(Brief { ..brief, pins })
      expect pins.all(pin => can_be_kept(Brief { ..brief, pins: pins.filter(it => it != pin) }))
    }
  }
}
