import ./placement { Spacing }
import ./small_briefs { Sketch, can_be_kept }

fn trouble(spacings: [(Size, Int, Int)], spans: [(Int, Int)] = [], pins: [Break] = []) -> Trouble? {
  brief = Brief {
    length: 100,
    unbreakable: spans.map(((start, end)) => Span { start, end }),
    spacings: spacings.map(((breaks, shortest, longest)) => Spacing { breaks, shortest, longest }),
    pins,
  }

  diagnose(brief, Blocked(brief.unbreakable))
}

fn pin(frame: Int) -> Break { Break { frame, tier: 0 } }

test "spacing that fits to the frame is no trouble, and one frame more is" {
  expect trouble([(3, 25, 25)]) is none
  expect trouble([(3, 26, 40)]) == :too_many(0)
  expect trouble([(1, 1, 99), (3, 10, 24)]) == :too_few(1)
  expect trouble([(3, 1, 30)], spans: [(30, 50), (45, 60)]) is none
  expect trouble([(3, 1, 30)], spans: [(30, 50), (45, 61)])
    == :no_pause(0, Span { start: 30, end: 61 })
}

test "a lighter plan can't have more breaks" {
  expect trouble([(3, 1, 99), (2, 1, 99)]) == :out_of_order(0)
}

test "only the plans that clash are named" {
  expect trouble([(1, 45, 55), (3, 1, 99)], spans: [(44, 56)]) == :clash([0])
  expect trouble([(1, 45, 55), (2, 1, 99), (2, 30, 36)]) == :clash([0, 2])
}

test "only the pins that clash are named" {
  expect trouble([(3, 20, 40)], pins: [pin(25), pin(50), pin(60)]) == :pins([pin(50), pin(60)])
  expect trouble([(1, 1, 99)], spans: [(40, 60)], pins: [pin(50)]) == :pin_blocked(pin(50))
  expect trouble([(1, 1, 99)], pins: [pin(100)]) == :pin_blocked(pin(100))
}

// Four plans that are easy to space, but for one.
fn four_plans(odd_one: Size, shortest: Int, longest: Int) -> List<(Size, Int, Int)> {
  List.filled_by(4, plan => if plan == odd_one { (1, shortest, longest) } else { (1, 1, 99) })
}

test "any of four plans can be the one at fault" {
  plan = each(0..4)
  expect trouble(four_plans(plan, 45, 55)) is none
  expect trouble(four_plans(plan, 51, 55)) == :too_many(plan)
  expect trouble(four_plans(plan, 45, 49)) == :too_few(plan)
  expect trouble(four_plans(plan, 45, 55), spans: [(44, 56)]) == :clash([plan])
  expect trouble(four_plans(plan, 45, 55), pins: [pin(44)]) == :pins([pin(44)])
  expect trouble(four_plans(plan, 45, 55), spans: [(1, 57)])
    == :no_pause(plan, Span { start: 1, end: 57 })
}

test "the fourth plan can clash with another, or be out of order" {
  expect trouble([(1, 45, 55), (1, 1, 99), (2, 1, 99), (2, 30, 36)]) == :clash([0, 3])
  expect trouble([(1, 1, 99), (2, 1, 99), (3, 1, 99), (2, 1, 99)]) == :out_of_order(2)
}

test "trouble is reported just when no set of breaks keeps the rules" (sketch: Sketch) {
  for brief in sketch.briefs() {
    found = diagnose(brief, Blocked(brief.unbreakable))
    expect (found is none) == can_be_kept(brief)
    if found is some(cause) { expect is_to_blame(cause, brief) }
  }
}

// Whether what's named can't be kept even by itself, and is no more than it needs to be.
fn is_to_blame(cause: Trouble, brief: Brief) -> Bool {
  match cause {
    :pin_blocked(pin) =>
      pin.frame == 0 or brief.unbreakable.any(it => it.start < pin.frame < it.end)
    :out_of_order(plan) => not can_be_spaced(brief, [plan, plan + 1])
    :too_many(plan) | :too_few(plan) =>
      not can_be_spaced(Brief { ..brief, unbreakable: [] }, [plan])
    :no_pause(plan, stretch) => not can_be_spaced(Brief { ..brief, unbreakable: [stretch] }, [plan])
    :clash(plans) => not can_be_spaced(brief, plans)
      and plans.all(plan => can_be_spaced(brief, plans.filter(it => it != plan)))
    :pins(pins) => not can_be_kept(Brief { ..brief, pins })
      and pins.all(pin => can_be_kept(Brief { ..brief, pins: pins.filter(it => it != pin) }))
  }
}

test "some spans get the blame if they'd cause a clash alone, or it would go without them" (
  sketch: Sketch,
  count: u8,
) {
  for brief in sketch.briefs() {
    cause = diagnose(brief, Blocked(brief.unbreakable)) else continue
    narrowed = match cause {
      :clash(plans) => Brief {
        ..brief,
        spacings: plans.map(plan => brief.spacings[plan]),
        pins: [],
      }
      :pins(pins) => Brief { ..brief, pins }
      else => continue
    }

    suspects = brief.unbreakable[..Int(count) % (brief.unbreakable.size + 1)]
    others = brief.unbreakable.filter(span => not suspects.has(span))
    is_enough = can_be_kept(Brief { ..narrowed, unbreakable: [] })
      and not can_be_kept(Brief { ..narrowed, unbreakable: suspects })
    is_needed = can_be_kept(Brief { ..narrowed, unbreakable: others })
    expect cause.blame(suspects, brief)
      == if is_enough { Blame.all } else if is_needed { Blame.part } else { Blame.no }
  }
}

fn can_be_spaced(brief: Brief, plans: [Size]) -> Bool {
  can_be_kept(Brief { ..brief, spacings: plans.map(plan => brief.spacings[plan]), pins: [] })
}
