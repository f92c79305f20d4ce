// Finds the ways in which several plans can share their breaks.
//
// An *order* gives the tier of each break from first to last. So [1, 0, 1] has the lighter plan
// taking only the middle one of three. Once the order is known, `earliest` can tell exactly whether
// the breaks fit, so trying every order tells whether they can fit at all.
import ./blocked { Blocked }
import ./earliest { Ground, Link, Window }
import ./placement { Break, Brief, Spacing }

pub type Order = List<Size>

// One plan's spacing, and the frames at which it has to break. It mustn't at the `heavier_only`
// ones, which have breaks that stay in just the heavier plans.
data Demand { plan: Size, spacing: Spacing, pins: List<Int>, heavier_only: List<Int> = [] }

pub type Search { pub readonly length: Int, pub readonly ground: Ground, demands: List<Demand> }

// None of the brief's plans may have more breaks than the next.
pub fn Search.new(brief: Brief, blocked: Blocked) -> Search {
  claim result.demands.size == brief.spacings.size

  demands = List.filled_by(brief.spacings.size, plan => Demand {
    plan,
    spacing: brief.spacings[plan],
    pins: placement.frames_for(brief.pins, plan),
  })

  Search { length: brief.length, ground: Ground(blocked), demands }
}

// The same search, with these breaks held too, at their frames and in just their own plans.
pub fn Search.keeping(self, staying: [Break]) -> Search {
  demands = @demands.map(demand => Demand {
    ..demand,
    pins: demand.pins + placement.frames_for(staying, demand.plan),
    heavier_only: demand.heavier_only
      + staying.filter(each => each.tier > demand.plan).map(each => each.frame),
  })

  Search { ..self, demands }
}

// The same search, keeping each of these in turn if it fits along with those so far.
pub fn Search.keeping_what_fits(self, wishes: [Break]) -> Search {
  var search = copy self
  for wish in wishes {
    stricter = search.keeping([wish])
    if stricter.is_possible() { search = stricter }
  }

  search
}

// The frames of the pins and of the breaks that are kept. The heaviest plan has them all.
pub fn Search.held_frames(self) -> List<Int> { @demands.last()?.pins else [] }

pub fn Search.on(self, ground: Ground) -> Search { Search { ..self, ground } }

pub fn Search.is_possible(self) -> Bool { @smallest_clash() is none }

// Some plans that can't all be spaced. Small groups are tried first. That names the fewest plans,
// and it's also much quicker, since two plans have far fewer orders to rule out than four.
pub fn Search.smallest_clash(self) -> List<Size>? {
  // No plan is left out: there's no clash only if the search can fit them all together.
  claim if result is none {
    any group: List<Size> { is_all_of(group, @demands.size) and @can_share(group) }
  }

  groups_of(@demands.size).first_where(group => not @can_share(group))
}

// Whether these plans can all be spaced, leaving the others aside.
pub fn Search.can_share(self, plans: [Size]) -> Bool {
  not Search { ..self, demands: plans.map(plan => @demands[plan]) }.orders(1).is_empty()
}

// Every group of the plans, smallest first.
fn groups_of(count: Size) -> List<List<Size>> {
  claim any group in result { is_all_of(group, count) }

  var groups: List<List<Size>> = [[]]
  for plan in 0..count { groups = groups + groups.map(group => group + [plan]) }

  groups.sorted_by(group => group.size)
}

spec fn is_all_of(group: [Size], count: Int) -> Bool {
  group.size == count and every i, plan in group { plan == i }
}

// Up to `limit` of the orders that fit, beginning with those that interleave the plans evenly.
pub fn Search.orders(self, limit: Size) -> List<Order> {
  var order = Order(), found = List<Order>()
  @extend(edit order, edit found, limit)
  found
}

// Whether this is one of the orders, which it can't be if the plans have changed since it was.
pub fn Search.fits(self, order: Order) -> Bool {
  for plan, demand in @demands {
    if order.count(tier => tier <= plan) != demand.spacing.breaks { return false }
  }

  order.size == @breaks_in_all() and @has_room_for(order)
}

fn Search.has_room_for(self, order: Order) -> Bool {
  earliest.earliest(@windows(order), @links(order), @ground) is not none
}

fn Search.extend(self, edit order: Order, edit found: List<Order>, limit: Size) {
  if not @has_room_for(order) { return }
  if order.size == @breaks_in_all() { return found.push(order) }
  for tier in @next_tiers(order) {
    if found.size >= limit { return }
    order.push(tier)
    @extend(edit order, edit found, limit)
    _ = order.pop()
  }
}

fn Search.breaks_in_all(self) -> Size { @demands.last()?.spacing.breaks else 0 }

// The tiers that still have a break to place, with the one that's most due first.
fn Search.next_tiers(self, order: Order) -> List<Size> {
  var tiers = List<Size>(), lighter_breaks = 0
  for tier, demand in @demands {
    if order.count(other => other == tier) < demand.spacing.breaks - lighter_breaks {
      tiers.push(tier)
    }

    lighter_breaks = demand.spacing.breaks
  }

  tiers.sorted_by(tier => @lag(order, tier))
}

// How far the plans would be from their fair share of the breaks, after one more of this tier.
fn Search.lag(self, order: Order, next: Size) -> Int {
  var lag = 0
  for plan, demand in @demands {
    count = order.count(tier => tier <= plan) + (if next <= plan { 1 } else { 0 })
    had = (2 * count + 1) * (@breaks_in_all() + 1)
    due = (2 * order.size + 3) * (demand.spacing.breaks + 1)
    lag += (had - due).pow(2)
  }

  lag
}

// The marks are the episode's start, the order's breaks and the episode's end. If the order is only
// begun, each plan then has marks of its own for the breaks that it still has to come.
pub fn Search.windows(self, order: Order) -> List<Window> {
  free = Window { first: 1, last: @length - 1 }
  var windows = [Window { first: 0, last: 0 }] + order.map(_ => free)
  windows.push(Window { first: @length, last: @length })
  for plan in 0..@demands.size { windows.grow_by(@breaks_to_come(order, plan), free) }
  windows
}

// A link for each act of each plan. With those still to come, an order is given up as soon as any
// one plan couldn't be finished.
pub fn Search.links(self, order: Order) -> List<Link> {
  (latest, end) = (order.size, order.size + 1)
  var links = List<Link>(), spare = end + 1
  for plan, demand in @demands {
    var marks: List<Size> = [0]
    for i, tier in order {
      if tier <= plan { marks.push(i + 1) }
    }

    to_come = @breaks_to_come(order, plan)
    if to_come > 0 {
      links.push(Link { from: latest, to: spare, shortest: 1, longest: @length })
    }

    for mark in spare..spare + to_come { marks.push(mark) }
    spare += to_come
    marks.push(end)
    Spacing { shortest, longest, .. } = demand.spacing
    Demand { pins, heavier_only, .. } = demand
    for i in 1..marks.size {
      links.push(Link { from: marks[i - 1], to: marks[i], shortest, longest, pins, heavier_only })
    }
  }

  links
}

fn Search.breaks_to_come(self, order: Order, plan: Size) -> Size {
  @demands[plan].spacing.breaks - order.count(tier => tier <= plan)
}
