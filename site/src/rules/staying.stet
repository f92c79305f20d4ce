// Works out which breaks can stay after a change. One stays if it keeps its frame and its plans.
import ./placement { Break }
import ./search { Search }

// A search for each set of `previous` breaks that's worth keeping. That's all of them, or else each
// set of all but one, or else a set that no other could join. They have to be on clear frames.
pub fn searches_keeping(previous: [Break], search: Search) -> List<Search> {
  keeping_all = search.keeping(previous)
  if previous.is_empty() or keeping_all.is_possible() { return [keeping_all] }
  moving_one = previous
    .map(moved => search.keeping(previous.filter(each => each != moved)))
    .filter(each => each.is_possible())
  if not moving_one.is_empty() { return moving_one }

  // The lightest plan's come first, since those are seen by the most people.
  [search.keeping_what_fits(previous.sorted_by(each => each.tier))]
}
