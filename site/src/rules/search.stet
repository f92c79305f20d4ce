// Finds the ways in which several plans can share their breaks.
//
// An *order* gives the tier of each break from first to last. So [1, 0, 1] has the lighter plan
// taking only the middle one of three. Once the order is known, `earliest` can tell exactly whether
// the breaks fit, so trying every order tells whether they can fit at all.
import ./blocked { Blocked }
import ./earliest { Link, Window }
import ./placement { Brief, Spacing }

pub type Order = List<Size>

// One plan's spacing, and the frames at which it has to break.
data Demand { spacing: Spacing, pins: List<Int> }

pub type Search { pub readonly length: Int, pub readonly blocked: Blocked, demands: List<Demand> }

// A search for just some of the brief's plans. None may have more breaks than the next.
pub fn Search.new(brief: Brief, blocked: Blocked, plans: [Size]) -> Search {
  demands = plans.map(plan => Demand {
    spacing: brief.spacings[plan],
    pins: placement.frames_for(brief.pins, plan),
  })

  Search { length: brief.length, blocked, demands }
}

pub fn Search.is_possible(self) -> Bool { not @orders(1).is_empty() }

// Up to `limit` of the orders that fit, beginning with those that interleave the plans evenly.
pub fn Search.orders(self, limit: Size) -> List<Order> {
  var order = Order(), found = List<Order>()
  @extend(edit order, edit found, limit)
  found
}

// Whether this is one of the orders, which it can't be if the plans have changed since it was.
pub fn Search.fits(self, order: Order) -> Bool {
  for plan, demand in @demands {
    if order.count(tier => tier <= plan) != demand.spacing.breaks { return false }
  }

  order.size == @breaks_in_all() and @has_room_for(order)
}

fn Search.has_room_for(self, order: Order) -> Bool {
  earliest.earliest(@windows(order), @links(order), @blocked) is not none
}

fn Search.extend(self, edit order: Order, edit found: List<Order>, limit: Size) {
  if not @has_room_for(order) { return }
  if order.size == @breaks_in_all() { return found.push(order) }
  for tier in @next_tiers(order) {
    if found.size >= limit { return }
    order.push(tier)
    @extend(edit order, edit found, limit)
    _ = order.pop()
  }
}

fn Search.breaks_in_all(self) -> Size { @demands.last()?.spacing.breaks else 0 }

// The tiers that still have a break to place, with the one that's most due first.
fn Search.next_tiers(self, order: Order) -> List<Size> {
  var tiers = List<Size>(), lighter_breaks = 0
  for tier, demand in @demands {
    if order.count(other => other == tier) < demand.spacing.breaks - lighter_breaks {
      tiers.push(tier)
    }

    lighter_breaks = demand.spacing.breaks
  }

  tiers.sorted_by(tier => @lag(order, tier))
}

// How far the plans would be from their fair share of the breaks, after one more of this tier.
fn Search.lag(self, order: Order, next: Size) -> Int {
  var lag = 0
  for plan, demand in @demands {
    count = order.count(tier => tier <= plan) + (if next <= plan { 1 } else { 0 })
    had = (2 * count + 1) * (@breaks_in_all() + 1)
    due = (2 * order.size + 3) * (demand.spacing.breaks + 1)
    lag += (had - due).pow(2)
  }

  lag
}

// The first mark is the episode's start, the last is its end, and the breaks are free in between.
pub fn Search.windows(self, order: Order) -> List<Window> {
  [Window { first: 0, last: 0 }]
    + order.map(_ => Window { first: 1, last: @length - 1 })
    + [Window { first: @length, last: @length }]
}

// A link for each act of each plan. If the order is only begun, the acts that a plan still has to
// come are taken together as one link.
pub fn Search.links(self, order: Order) -> List<Link> {
  var links = List<Link>()
  for plan, demand in @demands {
    Spacing { breaks, shortest, longest } = demand.spacing
    var from: Size = 0, acts_left = breaks + 1
    for i, tier in order {
      if tier > plan { continue }
      links.push(Link { from, to: i + 1, shortest, longest, pins: demand.pins })
      from = i + 1
      acts_left -= 1
    }

    links.push(Link {
      from,
      to: order.size + 1,
      shortest: shortest * acts_left,
      longest: longest * acts_left,
      pins: if acts_left == 1 { demand.pins } else { [] },
    })
  }

  links
}

test "the evenest order comes first, and one that can't fit is left out" {
  spacings = [
    Spacing { breaks: 1, shortest: 10, longest: 90 },
    Spacing { breaks: 3, shortest: 20, longest: 30 },
  ]
  brief = Brief { length: 100, unbreakable: [], spacings }
  expect Search(brief, Blocked([]), [0, 1]).orders(9) == [[1, 0, 1], [1, 1, 0], [0, 1, 1]]

  pinned = Brief { ..brief, pins: [placement.Break { frame: 25, tier: 0 }] }
  expect Search(pinned, Blocked([]), [0, 1]).orders(9) == [[0, 1, 1]]
}

test "an order is given up as soon as it passes over a pin" {
  spacings = [1, 3].map(breaks => Spacing { breaks, shortest: 1, longest: 100 })
  pins = [(25, 0), (50, 1), (75, 1)].map(((frame, tier)) => placement.Break { frame, tier })
  search = Search(Brief { length: 100, unbreakable: [], spacings, pins }, Blocked([]), [0, 1])
  expect search.has_room_for([0]) and not search.has_room_for([1, 1])
}

type Tier = Size where it < 4
type Tiers = List<Tier> where 1 <= it.size <= 12

// The pins leave just one order, so the search's work is small if it soon sees each wrong turn.
test "with every break pinned, no wrong order gets two breaks further" (tiers: Tiers) {
  pins = List.filled_by(tiers.size, i => placement.Break { frame: 100 * (i + 1), tier: tiers[i] })
  spacings = List.filled_by(4, plan => {
    Spacing { breaks: tiers.count(tier => tier <= plan), shortest: 1, longest: 2000 }
  })

  brief = Brief { length: 2000, unbreakable: [], spacings, pins: pins.reversed() }
  search = Search(brief, Blocked([]), [0, 1, 2, 3])
  var begun: List<Order> = [[]]
  for placed, tier in tiers {
    begun = begun.flat_map(order => search.next_tiers(order).map(next => order + [next]))
    begun.retain(order => search.has_room_for(order))
    expect begun.any(order => order[placed] == tier)
    expect begun.all(order => every i in 0..placed { order[i] == tiers[i] })
  }
}
