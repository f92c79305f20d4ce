import json { Json }
import ./notation { parse_seconds }
import ./placement { Spacing }
import ./timecode { Rate }

// The search is exact, and these keep it quick.
pub const most_plans = 4
pub const most_breaks = 12

pub const longest_ad_seconds = 600

pub type BreakCount = Size where 1 <= it <= most_breaks, "A plan has from 1 to 12 breaks."
pub type AdSeconds = Int where 1 <= it <= longest_ad_seconds
pub type ActSeconds = Int where 1 <= it <= 86_400

// A subscription plan. Its lengths are in seconds of timecode, so 30 seconds of ads is 720 frames
// at 23.976 fps as well as at 24.
pub data Plan {
  name: Text,
  breaks: BreakCount,
  ad_seconds: AdSeconds,
  shortest_act: ActSeconds,
  longest_act: ActSeconds,
}

pub Plan is Json

pub fn Plan.spacing(self, rate: Rate) -> Spacing {
  Spacing {
    breaks: @breaks,
    shortest: rate.frames_in(@shortest_act),
    longest: rate.frames_in(@longest_act),
  }
}

// How many frames the ads of one break last.
pub fn Plan.ad_frames(self, rate: Rate) -> Int {
  claim result == @ad_seconds * rate.base

  rate.frames_in(@ad_seconds)
}

// The same plan, with acts from half to one and a half times an even share of the episode.
pub fn Plan.fitted(self, episode_seconds: Int) -> Plan {
  even = episode_seconds / (@breaks + 1)
  Plan { ..self, shortest_act: max(even / 2, 1), longest_act: even * 3 / 2 + 1 }
}

// A starting point for a plan that's a little heavier than this one.
pub fn Plan.heavier(self, name: Str) -> Plan {
  Plan {
    ..self,
    name,
    breaks: min(@breaks + 1, most_breaks),
    shortest_act: max(@shortest_act / 2, 1),
  }
}

// Reads 7:30. A bare number is taken as minutes, since nobody wants an act of seven seconds.
pub fn read_act(text: Str) -> ActSeconds? {
  seconds = try parse_seconds(text)
  ActSeconds.of(if text.has(':') { seconds } else { seconds * 60 })
}

expect ["7:30", " 7 ", "0", "7.5", "9999"].map(text => read_act(text) else -1)
  == [450, 420, -1, -1, -1]
