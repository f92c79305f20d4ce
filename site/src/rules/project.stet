// The document that the editor works on. What can be done with it is in the parts.
import json { Json }
import ./choosing { Outcome }
import ./edl { is_edl, stated_dissolve }
import ./episode { Episode, Sources }
import ./placement { Break, Brief, Spacing, act_lengths, plans_nest }
import ./plan { Plan, most_plans }
import ./roles { stated_times }
import ./scoring { Pause }
import ./span { Span }
import ./timebase { Timebase, timecodes_go_up }
import ./timecode { Rate, Rounding }
import ./tokens { lines_of }

part project/arranging, project/editing, project/moving, project/new_sources, project/opening

// This is later than any episode's end. It keeps a damaged file's numbers from overflowing.
const frame_limit = 10_000_000

// A scene or a pin may be left past the end of a shortened episode, and a new frame rate or start
// may take it further. But no time after this can be typed, so a copy that has one is damaged.
const latest_hours = 24

// `plans` go from lightest to heaviest, and `scenes` are the protected ones. `breaks` are those
// that were last placed. They're only a wish, which is checked afresh before anything is shown.
// `opening` changes whenever another episode is pasted or opened, however alike the two are.
pub data Project {
  sources: Sources,
  plans: List<Plan>,
  scenes: List<Span> = [],
  pins: List<Break> = [],
  breaks: List<Break> = [],
  opening: u32 = 0,
}
  where 1 <= plans.size <= most_plans
    and scenes.all(scene => scene.end <= frame_limit)
    and (pins + breaks).all(each => 0 <= each.frame <= frame_limit and each.tier < plans.size)

pub Project is Json

fn are_within(hours: Int, scenes: [Span], pins: [Break], rate: Rate) -> Bool {
  last = rate.frames_in(hours * 3600)
  scenes.all(scene => scene.end <= last) and pins.all(pin => pin.frame <= last)
}

pub fn Project.is_pinned(self, frame: Int) -> Bool { @pins.any(pin => pin.frame == frame) }

// A lighter plan than the pin's may have the same break, but nothing holds it there.
pub fn Project.is_pinned_in(self, plan: Size, frame: Int) -> Bool {
  @pins.any(pin => pin.frame == frame and pin.tier <= plan)
}
