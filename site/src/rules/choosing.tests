import random
import ./placement { Spacing }
import ./small_briefs { Sketch, Tier, can_be_kept }
import ./span { Span }

const loose = Brief {
  length: 1000,
  unbreakable: [],
  spacings: [
    Spacing { breaks: 1, shortest: 100, longest: 900 },
    Spacing { breaks: 3, shortest: 100, longest: 400 },
  ],
}

fn chosen(brief: Brief, pauses: [(Int, Int)], previous: [(Int, Size)] = []) -> List<(Int, Size)> {
  outcome = choose(
    brief,
    :pal,
    pauses.map(((frame, points)) => Pause { frame, points }),
    previous: previous.map(((frame, tier)) => Break { frame, tier }),
  )
  :placed(placement) = outcome else return []
  placement.breaks.map(each => (each.frame, each.tier))
}

test "with nothing to choose between, the breaks are spaced evenly" {
  expect chosen(loose, []) == [(250, 1), (500, 0), (750, 1)]
}

test "a better pause wins if it's near, but not if it's far" {
  pauses = [(105, 100), (250, 60), (500, 60), (540, 90), (730, 95), (770, 50)]
  expect chosen(loose, pauses) == [(250, 1), (540, 0), (730, 1)]
}

test "a break is put between pauses when only that keeps the spacing" {
  tight = Brief { ..loose, spacings: [Spacing { breaks: 1, shortest: 490, longest: 510 }] }
  brief = Brief { ..tight, unbreakable: [Span { start: 480, end: 507 }] }
  expect chosen(brief, [(480, 100), (520, 100)]) == [(507, 0)]
}

test "breaks stay where they were, unless a rule moves them" {
  previous = [(150, Size(1)), (420, Size(0)), (800, Size(1))]
  pauses = [(250, 100), (500, 100), (750, 100)]
  expect chosen(loose, pauses, previous: previous) == previous

  protected = Brief { ..loose, unbreakable: [Span { start: 790, end: 810 }] }
  expect chosen(protected, pauses, previous: previous) == [(150, 1), (420, 0), (750, 1)]
}

test "a break that stays isn't handed to another plan" {
  previous = [(250, Size(0)), (500, Size(1)), (800, Size(1))]
  protected = Brief { ..loose, unbreakable: [Span { start: 790, end: 810 }] }
  expect chosen(protected, [], previous: previous) == [(250, 0), (500, 1), (750, 1)]
}

test "a new pin keeps to its own plans, unless lending it lets another break stay" {
  // The lighter plan's break is too near the pin, and is the only one that has to move.
  previous = [(200, Size(1)), (450, Size(0))]
  dragged = Brief { ..loose, pins: [Break { frame: 520, tier: 1 }] }
  expect chosen(dragged, [], previous: previous)[..2] == [(200, 1), (520, 1)]

  // Now it could only go to 400, and then the one at 200 would have to move as well.
  spacings = [Spacing { ..loose.spacings[0], shortest: 400 }, loose.spacings[1]]
  expect chosen(Brief { ..dragged, spacings }, [], previous: previous)[..2] == [(200, 1), (520, 0)]
}

test "breaks are found whenever some would keep the rules" (
  sketch: Sketch,
  pauses: List<(u8, u8)>,
  previous: List<(u8, u8)>,
) {
  for brief in sketch.briefs() {
    found = chosen(
      brief,
      pauses.map(((frame, points)) => (Int(frame) % 16, Int(points))),
      previous: previous.map(
        ((frame, tier)) => (Int(frame) % 16, Size(tier) % brief.spacings.size)
      ),
    )
    expect found.is_empty() == not can_be_kept(brief)
  }
}

// Breaks that were placed under other rules, with no scenes or pins and perhaps one plan fewer.
fn placed_before(brief: Brief, pauses: [Pause], is_loose: Bool, is_plan_new: Bool) -> List<Break> {
  length = brief.length
  spacings = brief.spacings[..max(brief.spacings.size - (if is_plan_new { 1 } else { 0 }), 1)].map(
    spacing => if is_loose { Spacing { ..spacing, shortest: 1, longest: length } } else { spacing }
  )
  :placed(placement) =
    choose(Brief { length, unbreakable: [], spacings }, :pal, pauses) else return []
  placement.breaks
}

fn scattered(edit dice: random.Rng) -> List<Pause> {
  List.filled_by(small_briefs.length, frame => Pause { frame, points: dice.below(2000) })
}

test "no break moves, or changes plans, that needn't" (sketch: Sketch, seed: u64) {
  var dice = random.new(seed)
  for brief in sketch.briefs().flat_map(each => List.filled(5, each)) {
    // Pauses that are worth this much scatter the breaks, and tempt them to move.
    earlier_pauses = scattered(edit dice)
    previous = placed_before(brief, earlier_pauses, dice.below(3) > 0, dice.below(3) == 0)
    pauses = scattered(edit dice)
    :placed(placement) = choose(brief, :pal, pauses, previous: previous) else continue
    stayed = previous.filter(each => placement.breaks.has(each))
    for moved in previous.filter(each => not stayed.has(each)) {
      expect not can_be_kept(brief, staying: stayed + [moved])
    }

    // Several move only if no one of them, or of the others, would have been enough.
    if previous.size - stayed.size > 1 {
      for one in previous {
        expect not can_be_kept(brief, staying: previous.filter(each => each != one))
      }
    }
  }
}

type ActFrames = Int where 1 <= it <= 26_000

// A break that's known to work, the act before it, and the speech on both sides of it.
data Planted { act: ActFrames, tier: Tier, speech: (u16, u16), is_pinned: Bool }

type Planting = List<Planted> where 1 <= it.size <= 12

// These are too large to try every set of breaks, so the rules are drawn tightly around one set.
test "breaks are found in a full-size episode that's known to have some" (
  planting: Planting,
  last_act: ActFrames,
  slack: u8,
) {
  var breaks = List<Break>(), pins = List<Break>(), speech = List<Span>(), frame = 0
  for i, planted in planting {
    frame += planted.act
    breaks.push(Break { frame, tier: if i == 0 { 0 } else { planted.tier } })
    if planted.is_pinned { pins.push(breaks[i]) }
    (before, after) = planted.speech
    room = planting.get(i + 1)?.act else last_act
    if before > 0 {
      speech.push(Span { start: frame - min(Int(before), planted.act), end: frame })
    }

    if after > 0 {
      speech.push(Span { start: frame, end: frame + min(Int(after), room) })
    }
  }

  length = frame + last_act
  spacings = List.filled_by(4, plan => {
    edges = [0] + breaks.filter(each => each.tier <= plan).map(each => each.frame) + [length]
    acts = List.filled_by(edges.size - 1, i => edges[i + 1] - edges[i]).sorted()
    Spacing {
      breaks: acts.size - 1,
      shortest: max(acts[0] - slack, 1),
      longest: acts[acts.size - 1] + slack,
    }
  })

  expect chosen(Brief { length, unbreakable: speech, spacings, pins }, []).size == breaks.size
}
