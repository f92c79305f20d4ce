// Finds sets of breaks on good pauses, evenly spaced, and scores them. This has the last say in a
// pick, and only between sets that choosing.stet ranks alike.
import ./blocked { Blocked }
import ./earliest { Window }
import ./placement { Break, Brief }
import ./scoring { Pause }
import ./search { Order, Search }

// How many orders are filled in and compared. This only affects how good the answer is.
const orders_to_compare = 24

// The points that a break loses for being a whole act away from even spacing.
const unevenness_cost = 90

// The points that a familiar frame is worth, which outweigh any better pause. They don't decide
// which breaks stay. They draw one that can't keep its plans back to its frame.
const familiar_points = 200

// A frame is `familiar` if it had a break or has a pin, so that the editor may have previewed it.
// `appeal` has each pause's points with those of the familiar frames added.
pub type Taste {
  points: Map<Int, Int>,
  familiar: List<Int>,
  appeal: Map<Int, Int>,
  previous_order: Order,
}

pub fn Taste.new(pauses: [Pause], familiar: List<Int>, previous_order: Order) -> Taste {
  points = Map.of(pauses, pause => (pause.frame, pause.points))
  var appeal = copy points
  for frame in familiar { appeal.get_or_insert(frame, 0) += familiar_points }
  Taste { points, familiar, appeal, previous_order }
}

// A good set of breaks for each of several orders, beginning with the one that they had before.
pub fn Taste.proposals(self, search: Search) -> List<List<Break>> {
  orders = (if search.fits(@previous_order) { [@previous_order] } else { [] })
    + search.orders(orders_to_compare)
  orders.map(order => fill(search, order, @appeal))
}

// Adds up, over every plan, its breaks' points less the unevenness of its acts. A familiar frame
// counts once, however many plans break there.
pub fn Taste.score(self, breaks: [Break], brief: Brief) -> Int {
  var total = familiar_points * breaks.count(each => @familiar.has(each.frame))
  for plan in 0..brief.spacings.size {
    frames = placement.frames_for(breaks, plan)
    even = max(brief.length / (frames.size + 1), 1)
    unevenness = placement.act_lengths(frames, brief.length).sum(act => (act - even).abs())
    total += frames.sum(frame => @points.get(frame) else 0)
    total -= unevenness_cost * unevenness / even / 2
  }

  total
}

// Settles the breaks one at a time, lightest plan first, since those are seen by the most people.
// Each takes the best pause that still leaves room for the rest, so this never reaches a dead end.
fn fill(search: Search, order: Order, appeal: Map<Int, Int>) -> List<Break> {
  links = search.links(order)
  var windows = search.windows(order)
  marks = List.filled_by(order.size, i => i + 1)
  for mark in marks.sorted_by(mark => order[mark - 1]) {
    floor = earliest.earliest(windows, links, search.ground) else panic("there's still room")
    for frame in wishes_for(mark, windows, floor[mark], appeal, search.ground.blocked) {
      windows[mark] = Window { first: frame, last: frame }
      if earliest.earliest(windows, links, search.ground) is not none { break }
    }
  }

  marks.map(mark => Break { frame: windows[mark].first, tier: order[mark - 1] })
}

// The frames to try for a mark, best first. The last is its `floor`, which is sure to fit.
fn wishes_for(
  mark: Size,
  windows: [Window],
  floor: Int,
  appeal: Map<Int, Int>,
  blocked: Blocked,
) -> List<Int> {
  before = windows[..mark].find_last_where(is_settled) else panic("the start is settled")
  after = mark + 1 + (windows[mark + 1..].find_where(is_settled) else panic("the end is settled"))
  (start, end) = (windows[before].first, windows[after].first)
  act = max((end - start) / (after - before), 1)
  even = start + act * (mark - before)
  frames = (appeal.keys() + [blocked.nearest_clear(even)]).filter(frame => floor <= frame < end)
  frames.sorted_by(
    frame => unevenness_cost * (frame - even).abs() / act - (appeal.get(frame) else 0)
  ) + [floor]
}

fn is_settled(window: Window) -> Bool { window.first == window.last }
