import ../rules/blocked { Blocked }
import ../rules/scoring

test "the sample's breaks all land on shot changes, at good pauses" {
  sample = project()
  episode = sample.sources.read() else panic("the sample can be read")
  pauses = scoring.pauses(episode, Blocked(sample.brief(episode).unbreakable))
  :placed(placement) = sample.arrange(episode, pauses) else panic("the sample can be placed")
  expect placement.breaks.size == 7
  for each in placement.breaks {
    score = scoring.score(episode, each.frame)
    expect score.is_on_cut and score.total() >= 75
  }
}
