// Picks the breaks. They always keep the rules in placement.stet, which cover the pins. After that,
// each of these outranks all those below it:
//
// 1. The breaks that were there stay, at their frames and in their plans (staying.stet).
// 2. The breaks that are picked have cue points (cue_point_search.stet).
// 3. A new pin keeps to its own plans, and isn't lent to a lighter one.
// 4. The breaks score well (taste.stet).
import ./blocked { Blocked }
import ./cue_point_search { ground_with_cue_points, have_cue_points }
import ./placement { Break, Brief, Placement }
import ./scoring { Pause }
import ./search { Search }
import ./staying
import ./taste { Taste }
import ./timecode { Rate }
import ./trouble { Trouble }

pub type Outcome = placed(Placement) | impossible(Trouble)

pub fn choose(brief: Brief, rate: Rate, pauses: [Pause], previous: List<Break> = []) -> Outcome {
  claim if result is :placed(placement) { placement.brief == brief }

  // Breaks stay put while they keep the rules.
  claim if Placement.checked(brief, previous) returns some(_) {
    result is :placed(placement) and placement.breaks == previous
  }

  if without_moving_any(brief, previous) is some(placement) { return :placed(placement) }
  blocked = Blocked(brief.unbreakable)
  if trouble.diagnose(brief, blocked) is some(found) { return :impossible(found) }
  breaks = pick(brief, blocked, rate, pauses, previous)
  :placed(Placement.checked(brief, breaks) else panic("the search keeps every rule"))
}

// Most changes need no search. The breaks still keep the rules, or do once a dragged one is added.
fn without_moving_any(brief: Brief, previous: List<Break>) -> Placement? {
  if Placement.checked(brief, previous) is some(placement) { return placement }
  Placement.checked(brief, (previous + new_pins(brief, previous)).sorted_by(each => each.frame))
}

fn new_pins(brief: Brief, previous: [Break]) -> List<Break> {
  brief.pins.filter(pin => not previous.any(each => each.frame == pin.frame))
}

// Goes down the ranks at the top of this file. There has to be a way to keep the rules.
fn pick(
  brief: Brief,
  blocked: Blocked,
  rate: Rate,
  pauses: [Pause],
  previous: [Break],
) -> List<Break> {
  still_clear = previous.filter(each => brief.is_clear(each.frame))
  searches = staying.searches_keeping(still_clear, Search(brief, blocked))

  // A fresh pick lends any pin wherever that scores best.
  pins_not_to_lend = if previous.is_empty() { [] } else { new_pins(brief, previous) }
  taste = Taste(pauses, frames_of(still_clear + brief.pins), previous.map(each => each.tier))
  best = best_of(searches, pins_not_to_lend, taste, brief) else panic("there was no trouble")

  // The best usually has cue points anyway, and searching for them takes longer.
  held = frames_of(previous.filter(each => best.has(each)) + brief.pins)
  if have_cue_points(frames_of(best), held, brief.unbreakable, rate) { return best }
  best_of(searches.filter_map(each => with_cue_points(each, rate)), pins_not_to_lend, taste, brief)
    else best
}

// The same search, for only breaks that have cue points, unless there's no room for those.
fn with_cue_points(search: Search, rate: Rate) -> Search? {
  ground = ground_with_cue_points(search.ground.blocked, search.held_frames(), search.length, rate)
  narrowed = search.on(ground)
  if narrowed.is_possible() { narrowed } else { none }
}

// Of the sets that these searches find, the one that lends the fewest pins, and then scores best.
fn best_of(
  searches: [Search],
  pins_not_to_lend: [Break],
  taste: Taste,
  brief: Brief,
) -> List<Break>? {
  searches
    .flat_map(search => taste.proposals(search.keeping_what_fits(pins_not_to_lend)))
    .max_by(breaks => (pins_not_to_lend.count(pin => breaks.has(pin)), taste.score(breaks, brief)))
}

fn frames_of(breaks: [Break]) -> List<Int> { breaks.map(each => each.frame) }
