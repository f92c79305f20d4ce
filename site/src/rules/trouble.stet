// Works out why the breaks can't be placed, as narrowly as it can.
import ./blocked { Blocked }
import ./placement { Break, Brief }
import ./search { Search }
import ./span { Span }

pub type Trouble =
  | pin_blocked(pin: Break)  // It's inside a line, a dissolve or a scene, or outside the episode.
  | out_of_order(plan: Size)  // It has more breaks than the next plan, which should be heavier.
  | too_many(plan: Size)  // Its shortest acts add up to more than the episode.
  | too_few(plan: Size)  // Its longest acts add up to less than the episode.
  | no_pause(plan: Size, stretch: Span)  // An unbreakable stretch outlasts its longest act.
  | clash(plans: List<Size>)  // These can't all be spaced, though any fewer of them could.
  | pins(pins: List<Break>)  // These can't all be kept, though any fewer of them could.

pub fn Trouble.pins_at_fault(self) -> List<Break> {
  match self {
    :pin_blocked(pin) => [pin]
    :pins(pins) => pins
    else => []
  }
}

// The plans whose act lengths don't suit the episode.
pub fn Trouble.cramped_plans(self) -> List<Size> {
  match self {
    :too_many(plan) | :too_few(plan) => [plan]
    :clash(plans) => plans
    else => []
  }
}

// How much of a trouble is down to some of the brief's unbreakable spans: they'd cause it by
// themselves, or it would go away without them, or neither.
pub type Blame = all | part | no

pub fn Trouble.blame(self, spans: [Span], brief: Brief) -> Blame {
  if spans.is_empty() { return :no }
  if @remains_in(Brief { ..brief, unbreakable: spans }) {
    return if @remains_in(Brief { ..brief, unbreakable: [] }) { :no } else { :all }
  }

  suspects = Set.of(spans)
  others = brief.unbreakable.filter(span => not suspects.has(span))
  if @remains_in(Brief { ..brief, unbreakable: others }) { :no } else { :part }
}

// Whether it's still there in a brief that has lost some of its unbreakable spans.
fn Trouble.remains_in(self, brief: Brief) -> Bool {
  blocked = Blocked(brief.unbreakable)
  match self {
    :pin_blocked(pin) => not brief.is_clear(pin.frame)
    :out_of_order(_) | :too_many(_) | :too_few(_) => true
    :no_pause(plan, stretch) => blocked.stretches.any(part => {
      part.overlaps(stretch.start, stretch.end) and part.size() > brief.spacings[plan].longest
    })
    :clash(plans) => not can_share(Brief { ..brief, pins: [] }, blocked, plans)
    :pins(pins) => smallest_clash(Brief { ..brief, pins }, blocked) is not none
  }
}

// Returns none if there's a way to keep every rule.
pub fn diagnose(brief: Brief, blocked: Blocked) -> Trouble? {
  if plain_trouble(brief, blocked) is some(trouble) { return trouble }
  if smallest_clash(brief, blocked) is none { return none }
  if smallest_clash(Brief { ..brief, pins: [] }, blocked) is some(plans) { return :clash(plans) }
  :pins(clashing_pins(brief, blocked))
}

// The troubles that take no search.
fn plain_trouble(brief: Brief, blocked: Blocked) -> Trouble? {
  if brief.pins.first_where(pin => not brief.is_clear(pin.frame)) is some(pin) {
    return :pin_blocked(pin)
  }

  for plan, spacing in brief.spacings {
    if brief.spacings.get(plan + 1) is some(next) and spacing.breaks > next.breaks {
      return :out_of_order(plan)
    }

    if (spacing.breaks + 1) * spacing.shortest > brief.length { return :too_many(plan) }
    if (spacing.breaks + 1) * spacing.longest < brief.length { return :too_few(plan) }
    if blocked.stretches.first_where(stretch => stretch.size() > spacing.longest) is some(stretch) {
      return :no_pause(plan, stretch)
    }
  }

  none
}

// Small groups of plans are tried first. That names the fewest plans, and it's also much quicker,
// since two plans have far fewer orders to rule out than four.
fn smallest_clash(brief: Brief, blocked: Blocked) -> List<Size>? {
  // No plan is left out: there's no clash only if the search can fit them all together.
  claim if result is none {
    any group: List<Size> {
      is_all_of(group, brief.spacings.size) and can_share(brief, blocked, group)
    }
  }

  groups_of(brief.spacings.size).first_where(group => not can_share(brief, blocked, group))
}

fn can_share(brief: Brief, blocked: Blocked, plans: [Size]) -> Bool {
  Search(brief, blocked, plans).is_possible()
}

// Every group of the plans, smallest first.
pub fn groups_of(count: Size) -> List<List<Size>> {
  claim any group in result { is_all_of(group, count) }

  var groups: List<List<Size>> = [[]]
  for plan in 0..count { groups = groups + groups.map(group => group + [plan]) }

  groups.sorted_by(group => group.size)
}

spec fn is_all_of(group: [Size], count: Int) -> Bool {
  group.size == count and every i, plan in group { plan == i }
}

// Lets go of each pin in turn, and takes it back only if the clash went with it.
fn clashing_pins(brief: Brief, blocked: Blocked) -> List<Break> {
  var trial = copy brief
  for pin in brief.pins {
    trial.pins.retain(other => other != pin)
    if smallest_clash(trial, blocked) is none { trial.pins.push(pin) }
  }

  trial.pins
}
