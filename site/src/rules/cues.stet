// Each plan's breaks in episode time and in viewing time, as they're listed and exported.
import ./placement { Placement }
import ./playback { Act, frames_played }

// One break of one plan. It comes just before `frame` of the episode, and on the viewer's clock
// its ads run from `ads_start` up to `ads_end`.
pub data Cue { number: Int, frame: Int, ads_start: Int, ads_end: Int }

// What a plan's viewers get, with `ads` frames of advertising at each of its breaks.
pub fn acts(placement: Placement, plan: Size, ads: Int) -> List<Act> {
  spec frames = placement.frames(plan)
  claim frames_played(result) == range_list(0, placement.brief.length)
  claim result.size == frames.size + 1
  claim every i, frame in frames { result[i].end == frame and result[i + 1].start == frame }
  claim result[0].start == 0 and result[frames.size].end == placement.brief.length
  claim every i, act in result { act.viewing_start == act.start + i * ads }

  playback.running_order(placement.brief.length, placement.frames(plan), ads)
}

pub fn cues(placement: Placement, plan: Size, ads: Int) -> List<Cue> {
  claim result.map(cue => cue.frame) == placement.frames(plan)

  // Viewing time is episode time plus all the ads before it.
  claim every i, cue in result {
    cue.ads_start == cue.frame + i * ads and cue.ads_end == cue.ads_start + ads
  }

  order = playback.running_order(placement.brief.length, placement.frames(plan), ads)
  List.filled_by(order.size - 1, i => Cue {
    number: i + 1,
    frame: order[i].end,
    ads_start: order[i].viewing_end(),
    ads_end: order[i + 1].viewing_start,
  })
}
