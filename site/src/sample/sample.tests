import ../rules/blocked { Blocked }
import ../rules/reading_times { read_typed_time }
import ../rules/scoring

test "the sample's breaks all land on shot changes, at good pauses" {
  sample = project()
  episode = sample.sources.read() else panic("the sample can be read")
  pauses = scoring.pauses(episode, Blocked(sample.brief(episode).unbreakable))
  :placed(placement) = sample.arrange(episode, pauses) else panic("the sample can be placed")
  expect placement.breaks.size == 7
  for each in placement.breaks {
    score = scoring.score(episode, each.frame)
    expect score.is_on_cut and score.total() >= 75
  }
}

test "a break that's dragged into its neighbor stays in its own plans, if there's room" {
  sample = project()
  episode = sample.sources.read() else panic("the sample can be read")
  pauses = scoring.pauses(episode, Blocked(sample.brief(episode).unbreakable))
  :placed(before) = sample.arrange(episode, pauses) else panic("the sample can be placed")
  frame = read_typed_time("00:27:44:02", episode.master(), :down)
  moved = Project { ..sample, breaks: before.breaks }.with_break_moved(before.breaks[4], frame)
  :placed(after) = moved.arrange(episode, pauses) else panic("there's room")
  expect after.breaks.map(each => each.tier) == before.breaks.map(each => each.tier)
  expect after.breaks.count(each => before.breaks.has(each)) == 5
}
