import ./placement { Break, Brief, Spacing }
import ./slow_clock { cuts, seconds_beside }

pub fn spans(ends: [(Int, Int)]) -> List<Span> { ends.map(((start, end)) => Span { start, end }) }

// One plan, with breaks at these frames.
fn placed(frames: [Int], unbreakable: List<Span>) -> Placement {
  spacing = Spacing { breaks: frames.size, shortest: 1, longest: 500_000 }
  brief = Brief { length: 500_000, unbreakable, spacings: [spacing] }
  Placement.checked(brief, frames.map(frame => Break { frame, tier: 0 }))
    else panic("they keep the rules")
}

test "a break gets the nearest second by the clock, and the earlier one at halfway" {
  (rate, frame, second) = each(
    (Rate.pal, 7512, 300),
    (Rate.pal, 7513, 301),
    (Rate.film, 7212, 300),             // 300.5
    (Rate.thirty, 9045, 301),           // 301.5
    (Rate.ntsc_film, 12_000, 500),      // 500.5
    (Rate.ntsc_drop, 15_000, 500),      // 500.5
    (Rate.ntsc, 9006, 301),             // 300.5002
    (Rate.ntsc_film, 345_576, 14_413),  // A second before the longest episode ends.
  )
  expect for_break(frame, [], rate) == second
}

test "if the nearest second is inside something, the break gets its other one" {
  expect for_break(7520, spans([(7520, 7600)]), :pal) == 300
  expect for_break(7505, spans([(7400, 7505)]), :pal) == 301
}

test "a cue point may touch a span at either end, or lie where two meet" {
  expect for_break(7520, spans([(7525, 7600)]), :pal) == 301
  expect for_break(7505, spans([(7400, 7500)]), :pal) == 300
  expect for_break(7500, spans([(7400, 7500), (7500, 7600)]), :pal) == 300
}

test "a second that's partway through a span's first or last frame is inside it" {
  // At 29.97 fps, second 301 is in frame 9020, and second 300 in frame 8991.
  expect for_break(9015, spans([(9020, 9100)]), :ntsc) == 300
  expect for_break(9015, spans([(9021, 9100)]), :ntsc) == 301
  expect for_break(8995, spans([(8900, 8992)]), :ntsc) == 301
  expect for_break(8995, spans([(8900, 8991)]), :ntsc) == 300
}

test "a break in a pause that has no whole second is named" {
  placement = placed([3750, 7510], spans([(7400, 7501), (7524, 7600)]))
  expect for_plan(placement, 0, :pal) fails NoCuePoint.hemmed_in(7510)
}

test "two breaks never get the same second" {
  placement = placed([7505, 7530], spans([(7400, 7505)]))
  expect for_plan(placement, 0, :pal) fails NoCuePoint.same_second(7505, 7530)
}

type Frame = Int where 100 <= it <= 432_000
pub type Gap = Int where 0 <= it <= 35
pub type Frames = Int where 1 <= it <= 40

test "a break between two lines gets the nearer of its seconds that cuts neither" (
  frame: Frame,
  gaps: [Gap; 2],
  sizes: [Frames; 2],
) {
  rate = Rate.all[each(0..Rate.all.size)]
  (end, start) = (frame - gaps[0], frame + gaps[1])
  lines = spans([(end - sizes[0], end), (start, start + sizes[1])])
  expect for_break(frame, lines, rate)
    == seconds_beside(frame, rate).first_where(second => not cuts(second, lines, rate))
}
