// Picks a good set of breaks from among those that keep the rules.
import ./blocked { Blocked }
import ./cue_point_search { ground_with_cue_points, have_cue_points }
import ./earliest { Window }
import ./placement { Break, Brief, Placement }
import ./scoring { Pause }
import ./search { Order, Search }
import ./staying
import ./timecode { Rate }
import ./trouble { Trouble }

pub type Outcome = placed(Placement) | impossible(Trouble)

// How many orders are filled in and compared. This only affects how good the answer is.
const orders_to_compare = 24

// The points that a break loses for being a whole act away from even spacing.
const unevenness_cost = 90

// The points that a break gains for being where one was, which outweigh any better pause.
const staying_bonus = 200

// Keeps as many of the `previous` breaks as `staying.choices` says. It picks the rest, and gives
// them cue points if it can.
pub fn choose(brief: Brief, rate: Rate, pauses: [Pause], previous: List<Break> = []) -> Outcome {
  claim if result is :placed(placement) { placement.brief == brief }

  // Breaks stay put while they keep the rules.
  claim if Placement.checked(brief, previous) returns some(_) {
    result is :placed(placement) and placement.breaks == previous
  }

  if Placement.checked(brief, previous) is some(placement) { return :placed(placement) }

  // During a drag, this is usually all that has changed.
  new_pins = brief.pins.filter(pin => not previous.any(each => each.frame == pin.frame))
  wished = (previous + new_pins).sorted_by(each => each.frame)
  if Placement.checked(brief, wished) is some(placement) { return :placed(placement) }

  blocked = Blocked(brief.unbreakable)
  if trouble.diagnose(brief, blocked) is some(found) { return :impossible(found) }

  search = Search(brief, blocked)
  points = Map.of(pauses, pause => (pause.frame, pause.points))
  clear = previous.filter(each => brief.is_clear(each.frame))
  taste = Taste {
    points,
    appeal: with_bonus(points, clear + brief.pins),
    previous,
    unlent: if previous.is_empty() { [] } else { new_pins },
  }

  choices = staying.choices(search, clear)
  var best = taste.best(brief, choices.map(kept => (search, kept)))
    else panic("there's an order that fits, or there would have been trouble")

  // Most picks have cue points anyway, so they're only looked for when this one doesn't.
  settled = frames_of(previous.filter(each => best.has(each)) + brief.pins)
  if not have_cue_points(frames_of(best), settled, brief.unbreakable, rate) {
    with_cue_points = choices.filter_map(kept => {
      fixed = frames_of(kept) + frames_of(brief.pins)
      narrowed = search.on(ground_with_cue_points(blocked, fixed, brief.length, rate))
      if narrowed.keeping(kept).is_possible() { (narrowed, kept) } else { none }
    })

    if taste.best(brief, with_cue_points) is some(better) { best = better }
  }

  :placed(Placement.checked(brief, best) else panic("the search keeps every rule"))
}

fn frames_of(breaks: [Break]) -> List<Int> { breaks.map(each => each.frame) }

// What makes one set of breaks better than another. `appeal` is the pauses' points with their
// bonuses, and the `unlent` pins are given to a lighter plan only if they have to be.
data Taste {
  points: Map<Int, Int>,
  appeal: Map<Int, Int>,
  previous: List<Break>,
  unlent: List<Break>,
}

// The best that any of these searches finds, each with the breaks that it has to keep.
fn Taste.best(self, brief: Brief, searches: [(Search, List<Break>)]) -> List<Break>? {
  searches
    .map(((search, kept)) => search.keeping(staying.joined_by(search, kept, @unlent)))
    .flat_map(held => orders_to_try(held, @previous).map(order => fill(held, order, @appeal)))
    .max_by(breaks => {
      score = merit(brief, breaks, @points) + loyalty(breaks, @previous)
      (@unlent.count(pin => breaks.has(pin)), score)
    })
}

fn with_bonus(take points: Map<Int, Int>, breaks: [Break]) -> Map<Int, Int> {
  for each in breaks { points.get_or_insert(each.frame, 0) += staying_bonus }
  points
}

fn orders_to_try(search: Search, previous: [Break]) -> List<Order> {
  previous_order = previous.map(each => each.tier)
  (if search.fits(previous_order) { [previous_order] } else { [] })
    + search.orders(orders_to_compare)
}

// Settles the breaks one at a time, lightest plan first, since those are seen by the most people.
// Each takes the best pause that still leaves room for the rest, so this never reaches a dead end.
fn fill(search: Search, order: Order, points: Map<Int, Int>) -> List<Break> {
  links = search.links(order)
  var windows = search.windows(order)
  marks = List.filled_by(order.size, i => i + 1)
  for mark in marks.sorted_by(mark => order[mark - 1]) {
    floor = earliest.earliest(windows, links, search.ground) else panic("there's still room")
    for frame in wishes_for(mark, windows, floor[mark], points, search.ground.blocked) {
      windows[mark] = Window { first: frame, last: frame }
      if earliest.earliest(windows, links, search.ground) is not none { break }
    }
  }

  marks.map(mark => Break { frame: windows[mark].first, tier: order[mark - 1] })
}

// The frames to try for a mark, best first. The last is its `floor`, which is sure to fit.
fn wishes_for(
  mark: Size,
  windows: [Window],
  floor: Int,
  points: Map<Int, Int>,
  blocked: Blocked,
) -> List<Int> {
  before = windows[..mark].find_last_where(is_settled) else panic("the start is settled")
  after = mark + 1 + (windows[mark + 1..].find_where(is_settled) else panic("the end is settled"))
  (start, end) = (windows[before].first, windows[after].first)
  act = max((end - start) / (after - before), 1)
  even = start + act * (mark - before)
  frames = (points.keys() + [blocked.nearest_clear(even)]).filter(frame => floor <= frame < end)
  frames.sorted_by(
    frame => unevenness_cost * (frame - even).abs() / act - (points.get(frame) else 0)
  ) + [floor]
}

fn is_settled(window: Window) -> Bool { window.first == window.last }

// Adds up, over every plan, its breaks' points less the unevenness of its acts.
fn merit(brief: Brief, breaks: [Break], points: Map<Int, Int>) -> Int {
  var merit = 0
  for plan in 0..brief.spacings.size {
    frames = placement.frames_for(breaks, plan)
    even = max(brief.length / (frames.size + 1), 1)
    unevenness = placement.act_lengths(frames, brief.length).sum(act => (act - even).abs())
    merit += frames.sum(frame => points.get(frame) else 0) - unevenness_cost * unevenness / even / 2
  }

  merit
}

// A break that can't keep its plans is still better left at its frame.
fn loyalty(breaks: [Break], previous: [Break]) -> Int {
  staying_bonus * breaks.count(each => previous.any(other => other.frame == each.frame))
}
