// The place in the episode that the editor is looking at, and the plan that she's watching it on.
import ../rules/cues
import ../rules/placement { Break }
import ../rules/playback { Act }
import ./desk

// On a break, the cursor goes wherever that break is moved to, as it may be by Undo.
type Place = on_break(index: Size) | at(frame: Int)

var place: Place = :on_break(0)
var chosen_plan: Size? = none

// While the spacing is impossible, only the pins have a place.
pub live breaks: List<Break> = desk.placement?.breaks else desk.project.pins

live wanted_frame = match @place {
  :on_break(index) => (@breaks.get(index) else @breaks.last())?.frame else desk.episode.length / 2
  :at(frame) => frame
}

pub live frame = @wanted_frame.clamp(0, desk.episode.length - 1)

live heaviest: Size = desk.project.plans.size - 1

pub live plan_index: Size = min(@chosen_plan else @heaviest, @heaviest)
pub live plan = desk.project.plans[@plan_index]
pub live ad_frames = @plan.ad_frames(desk.rate)

// The break that the editor has hold of. One that the plan doesn't have is out of her reach.
pub live selected: Break? = @breaks.first_where(
  each => each.frame == @frame and (each.tier <= @plan_index or desk.placement is none)
)

// Which of that plan's breaks the cursor is on, counting from 1.
pub live number: Int? =
  (desk.placement?.frames(@plan_index) else []).find(@frame).map(index => index + 1)

// What that plan's viewers get.
pub live acts = acts_with(@ad_frames)

// With no breaks to play, it's the episode straight through.
pub fn acts_with(ads: Int) -> List<Act> {
  placement = desk.placement else return playback.running_order(desk.episode.length, [], 0)
  cues.acts(placement, @plan_index, ads)
}

pub fn go_to(frame: Int) {
  @place = if @breaks.find_where(each => each.frame == frame) is some(index) {
    :on_break(index)
  } else {
    :at(frame)
  }
}

pub fn go_to_first_break() { @place = :on_break(0) }

pub fn watch_on(plan_index: Size) { @chosen_plan = plan_index }
