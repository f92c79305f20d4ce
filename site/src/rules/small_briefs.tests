// Briefs that are small enough to try every possible set of breaks, for the search's tests.
import ./placement { Break, Brief, Spacing }
import ./plan { most_plans }
import ./span { Span }

pub const length = 14

pub type Tier = Size where it < most_plans

type Frame = Int where 0 <= it < length
type Few = Int where 0 <= it <= 2
type Slack = Int where 0 <= it <= 4

// The limits are drawn around an even act's length, so that many briefs are close calls.
pub data Sketch {
  plans: [(Bool, Slack, Slack); most_plans],
  spans: [(Frame, Slack); 3],
  pins: [(Frame, Tier)?; 2],
  first_breaks: Few,
}

// The brief with each number of its plans, and each number of their pins.
pub fn Sketch.briefs(self) -> List<Brief> {
  whole = @brief()
  var briefs = List<Brief>()
  for plans in 1..=most_plans {
    pins = whole.pins.filter(pin => pin.tier < plans)
    for count in 0..=pins.size {
      briefs.push(Brief { ..whole, spacings: whole.spacings[..plans], pins: pins[..count] })
    }
  }

  briefs
}

fn Sketch.brief(self) -> Brief {
  var spacings = List<Spacing>(), breaks: Size = max(@first_breaks, 1)
  for (has_more, under, over) in @plans {
    if has_more and not spacings.is_empty() { breaks += 1 }
    acts = breaks + 1
    shortest = max(length / acts - under, 1)
    spacings.push(Spacing { breaks, shortest, longest: length.ceil_div(acts) + over })
  }

  Brief {
    length,
    unbreakable: @spans.map(((start, size)) => Span { start, end: min(start + size + 1, length) }),
    spacings,
    pins: @pins.filter_map(pin => pin.map(((frame, tier)) => Break { frame, tier })),
  }
}

// The slow model, which shares no code with the search or with Placement's check. It tries every
// set of frames for the heaviest plan, then every subset of that for the next, and so on. The
// `staying` breaks have to be in just the plans that they were in.
pub fn can_be_kept(brief: Brief, staying: [Break] = []) -> Bool {
  can_choose(brief, staying, brief.spacings.size, clear_frames(brief))
}

// The heaviest plan's frames, in each way that there is of keeping the brief.
pub fn ways_to_keep(brief: Brief, staying: [Break]) -> List<List<Int>> {
  plans = brief.spacings.size
  subsets(clear_frames(brief), brief.spacings[plans - 1].breaks)
    .filter(frames => can_choose(brief, staying, plans, frames))
}

fn clear_frames(brief: Brief) -> List<Int> {
  List
    .filled_by(brief.length - 1, i => i + 1)
    .filter(frame => brief.unbreakable.all(span => frame <= span.start or frame >= span.end))
}

fn can_choose(brief: Brief, staying: [Break], plans_left: Size, from: [Int]) -> Bool {
  if plans_left == 0 { return true }
  spacing = brief.spacings[plans_left - 1]
  subsets(from, spacing.breaks).any(frames => {
    edges = [0] + frames + [brief.length]
    gaps = List.filled_by(frames.size + 1, i => edges[i + 1] - edges[i])
    gaps.all(gap => spacing.shortest <= gap <= spacing.longest)
      and brief.pins.all(pin => pin.tier >= plans_left or frames.has(pin.frame))
      and staying.all(each => frames.has(each.frame) == (each.tier < plans_left))
      and can_choose(brief, staying, plans_left - 1, frames)
  })
}

fn subsets(items: [Int], size: Size) -> List<List<Int>> {
  if size == 0 { return [[]] }
  var found = List<List<Int>>()
  for i, item in items {
    for rest in subsets(items[i + 1..], size - 1) { found.push([item] + rest) }
  }

  found
}
