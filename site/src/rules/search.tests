import ./small_briefs { Tier }

test "the evenest order comes first, and one that can't fit is left out" {
  spacings = [
    Spacing { breaks: 1, shortest: 10, longest: 90 },
    Spacing { breaks: 3, shortest: 20, longest: 30 },
  ]
  brief = Brief { length: 100, unbreakable: [], spacings }
  expect Search(brief, Blocked([])).orders(9) == [[1, 0, 1], [1, 1, 0], [0, 1, 1]]

  pinned = Brief { ..brief, pins: [placement.Break { frame: 25, tier: 0 }] }
  expect Search(pinned, Blocked([])).orders(9) == [[0, 1, 1]]
}

test "an order is given up as soon as it passes over a pin" {
  spacings = [1, 3].map(breaks => Spacing { breaks, shortest: 1, longest: 100 })
  pins = [(25, 0), (50, 1), (75, 1)].map(((frame, tier)) => placement.Break { frame, tier })
  search = Search(Brief { length: 100, unbreakable: [], spacings, pins }, Blocked([]))
  expect search.has_room_for([0]) and not search.has_room_for([1, 1])
}

type Tiers = List<Tier> where 1 <= it.size <= 12

// The pins leave just one order, so the search's work is small if it sees each wrong turn.
test "with every break pinned, each wrong turn is given up at once" (tiers: Tiers) {
  pins = List.filled_by(tiers.size, i => placement.Break { frame: 100 * (i + 1), tier: tiers[i] })
  spacings = List.filled_by(4, plan => {
    Spacing { breaks: tiers.count(tier => tier <= plan), shortest: 1, longest: 2000 }
  })

  brief = Brief { length: 2000, unbreakable: [], spacings, pins: pins.reversed() }
  search = Search(brief, Blocked([]))
  for placed, tier in tiers {
    begun: Order = tiers[..placed].map(earlier => Size(earlier))
    expect search.next_tiers(begun).filter(next => search.has_room_for(begun[..] + [next]))
      == [tier]
  }
}
