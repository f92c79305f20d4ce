// The rules that a set of breaks has to keep. The page only ever draws, plays or exports the breaks
// of a Placement, and there's no way to make one that breaks a rule.
import json { Json }
import ./span { Span }

// Plans are numbered from 0, lightest first. A break's tier is the lightest plan that has it, and
// every heavier plan has it too.
pub data Break { frame: Int, tier: Size }

pub Break is Json

// What one plan asks for. Its breaks divide the episode into acts, and every act, including the
// first and the last, lasts from `shortest` to `longest` frames.
pub data Spacing { breaks: Size, shortest: Int, longest: Int }

// Everything that limits where the breaks may go.
pub data Brief {
  length: Int,
  unbreakable: List<Span>,
  spacings: List<Spacing>,
  pins: List<Break> = [],
} where length > 0

pub type Placement { pub readonly brief: Brief, pub readonly breaks: List<Break> }
  // A break never falls inside a spoken line, a dissolve or a protected scene.
  claim every each in @breaks {
    every span in @brief.unbreakable { each.frame <= span.start or each.frame >= span.end }
  }
  // The breaks are inside the episode, and in order.
  claim every each in @breaks { 0 < each.frame < @brief.length }
  claim every i in 1..@breaks.size { @breaks[i - 1].frame < @breaks[i].frame }
  // Each plan has its number of breaks, and none of its acts is too short or too long.
  claim every plan, spacing in @brief.spacings {
    is_well_spaced(frames_for(@breaks, plan), spacing, @brief.length)
  }
  // A pinned break is where it was pinned, in the plan that it was pinned for.
  claim every pin in @brief.pins {
    any each in @breaks { each.frame == pin.frame and each.tier <= pin.tier }
  }

spec fn is_well_spaced(frames: [Int], spacing: Spacing, length: Int) -> Bool {
  edges = [0] + frames + [length]
  frames.size == spacing.breaks and every i in 1..edges.size {
    spacing.shortest <= edges[i] - edges[i - 1] <= spacing.longest
  }
}

// The search may propose anything. This decides.
pub fn Placement.checked(brief: Brief, breaks: List<Break>) -> Placement? {
  claim if result is some(placement) { placement.brief == brief and placement.breaks == breaks }

  // Breaks that keep every rule are never refused.
  claim if result is none {
    (any each in breaks { not brief.is_clear(each.frame) })
      or (any i in 1..breaks.size { breaks[i - 1].frame >= breaks[i].frame })
      or (any plan, spacing in brief.spacings {
        not is_well_spaced(frames_for(breaks, plan), spacing, brief.length)
      })
      or any pin in brief.pins { not frames_for(breaks, pin.tier).has(pin.frame) }
  }

  if not breaks.all(each => brief.is_clear(each.frame)) { return none }
  for i in 1..breaks.size {
    if breaks[i - 1].frame >= breaks[i].frame { return none }
  }

  for plan, spacing in brief.spacings {
    if not spacing.allows(frames_for(breaks, plan), brief.length) { return none }
  }

  for pin in brief.pins {
    if not breaks.any(each => each.frame == pin.frame and each.tier <= pin.tier) { return none }
  }

  Placement { brief, breaks }
}

pub fn Placement.frames(self, plan: Size) -> List<Int> { frames_for(@breaks, plan) }

// The lighter plan's breaks are always among the heavier plan's.
pub proof fn plans_nest(placement: Placement, lighter: Size, heavier: Size) {
  require lighter <= heavier
  claim every frame in placement.frames(lighter) { placement.frames(heavier).has(frame) }
}

pub fn frames_for(breaks: [Break], plan: Size) -> List<Int> {
  breaks.filter(each => each.tier <= plan).map(each => each.frame)
}

pub fn Brief.is_clear(self, frame: Int) -> Bool {
  claim result
    == (0 < frame < @length
      and every span in @unbreakable { frame <= span.start or frame >= span.end })

  0 < frame < @length and not @unbreakable.any(span => span.is_split_at(frame))
}

fn Spacing.allows(self, frames: [Int], length: Int) -> Bool {
  claim result == is_well_spaced(frames, self, length)

  frames.size == @breaks and act_lengths(frames, length).all(size => @shortest <= size <= @longest)
}

pub fn act_lengths(frames: [Int], length: Int) -> List<Int> {
  List.filled_by(frames.size + 1, i => {
    (frames.get(i) else length) - (if i == 0 { 0 } else { frames[i - 1] })
  })
}
