// Works out which breaks can stay after a change. One stays if it keeps its frame and its plans.
import ./placement { Break }
import ./search { Search }

// The sets of `previous` breaks that are worth keeping. That's all of them, or else each set of all
// but one, or else a set that no other could join. They have to be on frames that can take a break.
pub fn choices(search: Search, previous: [Break]) -> List<List<Break>> {
  if previous.is_empty() or search.keeping(previous).is_possible() { return [previous] }
  all_but_one = previous
    .map(moved => previous.filter(each => each != moved))
    .filter(rest => search.keeping(rest).is_possible())
  if not all_but_one.is_empty() { return all_but_one }

  // The lightest plan's come first, since those are seen by the most people.
  [joined_by(search, [], previous.sorted_by(each => each.tier))]
}

// Adds each of the `others` in turn, if it can stay along with those so far.
pub fn joined_by(search: Search, take staying: List<Break>, others: [Break]) -> List<Break> {
  for other in others {
    staying.push(other)
    if not search.keeping(staying).is_possible() { _ = staying.pop() }
  }

  staying
}
