// Works out why the breaks can't be placed, as narrowly as it can.
import ./blocked { Blocked }
import ./placement { Break, Brief }
import ./search { Search }
import ./span { Span }

pub type Trouble =
  | pin_blocked(pin: Break)  // It's inside a line, a dissolve or a scene, or outside the episode.
  | out_of_order(plan: Size)  // It has more breaks than the next plan, which should be heavier.
  | too_many(plan: Size)  // Its shortest acts add up to more than the episode.
  | too_few(plan: Size)  // Its longest acts add up to less than the episode.
  | no_pause(plan: Size, stretch: Span)  // An unbreakable stretch outlasts its longest act.
  | clash(plans: List<Size>)  // These can't all be spaced, though any fewer of them could.
  | pins(pins: List<Break>)  // These can't all be kept, though any fewer of them could.

pub fn Trouble.pins_at_fault(self) -> List<Break> {
  match self {
    :pin_blocked(pin) => [pin]
    :pins(pins) => pins
    else => []
  }
}

// The plans whose act lengths don't suit the episode.
pub fn Trouble.cramped_plans(self) -> List<Size> {
  match self {
    :too_many(plan) | :too_few(plan) => [plan]
    :clash(plans) => plans
    else => []
  }
}

// How much of a trouble is down to some of the brief's unbreakable spans: they'd cause it by
// themselves, or it would go away without them, or neither.
pub type Blame = all | part | no

pub fn Trouble.blame(self, spans: [Span], brief: Brief) -> Blame {
  if spans.is_empty() { return :no }
  if @remains_in(Brief { ..brief, unbreakable: spans }) {
    return if @remains_in(Brief { ..brief, unbreakable: [] }) { :no } else { :all }
  }

  suspects = Set.of(spans)
  others = brief.unbreakable.filter(span => not suspects.has(span))
  if @remains_in(Brief { ..brief, unbreakable: others }) { :no } else { :part }
}

// Whether it's still there in a brief that has lost some of its unbreakable spans.
fn Trouble.remains_in(self, brief: Brief) -> Bool {
  blocked = Blocked(brief.unbreakable)
  match self {
    :pin_blocked(pin) => not brief.is_clear(pin.frame)
    :out_of_order(_) | :too_many(_) | :too_few(_) => true
    :no_pause(plan, stretch) => blocked.stretches.any(part => {
      part.overlaps(stretch.start, stretch.end) and part.size() > brief.spacings[plan].longest
    })
    :clash(plans) => not Search(Brief { ..brief, pins: [] }, blocked).can_share(plans)
    :pins(pins) => not Search(Brief { ..brief, pins }, blocked).is_possible()
  }
}

// Returns none if there's a way to keep every rule.
pub fn diagnose(brief: Brief, blocked: Blocked) -> Trouble? {
  if plain_trouble(brief, blocked) is some(trouble) { return trouble }
  if Search(brief, blocked).is_possible() { return none }
  without_pins = Search(Brief { ..brief, pins: [] }, blocked)
  if without_pins.smallest_clash() is some(plans) { return :clash(plans) }
  :pins(clashing_pins(brief, blocked))
}

// The troubles that take no search.
fn plain_trouble(brief: Brief, blocked: Blocked) -> Trouble? {
  if brief.pins.first_where(pin => not brief.is_clear(pin.frame)) is some(pin) {
    return :pin_blocked(pin)
  }

  for plan, spacing in brief.spacings {
    if brief.spacings.get(plan + 1) is some(next) and spacing.breaks > next.breaks {
      return :out_of_order(plan)
    }

    if (spacing.breaks + 1) * spacing.shortest > brief.length { return :too_many(plan) }
    if (spacing.breaks + 1) * spacing.longest < brief.length { return :too_few(plan) }
    if blocked.stretches.first_where(stretch => stretch.size() > spacing.longest) is some(stretch) {
      return :no_pause(plan, stretch)
    }
  }

  none
}

// Lets go of each pin in turn, and takes it back only if the clash went with it.
fn clashing_pins(brief: Brief, blocked: Blocked) -> List<Break> {
  var trial = copy brief
  for pin in brief.pins {
    trial.pins.retain(other => other != pin)
    if Search(trial, blocked).is_possible() { trial.pins.push(pin) }
  }

  trial.pins
}
