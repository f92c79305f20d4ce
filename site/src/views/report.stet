// Says why the breaks can't be placed, and offers the usual way out.
import icons { Icon }
import ../rules/placement { Break }
import ../rules/wording
import ../state/desk
import ../state/gesture

data Notice { words: Text, pins: List<Break>, can_fit: Bool }

live fitted =
  desk.trouble.map(trouble => desk.project.with_plans_fitted(trouble.cramped_plans(), desk.episode))

live latest = desk.trouble.map(trouble => Notice {
  words: "{wording.reason(trouble, desk.project, desk.episode)} {wording.advice(trouble)}",
  pins: trouble.pins_at_fault(),
  can_fit: @fitted != desk.project,
})

type Showing = latest | held(Notice?)

var showing = Showing.latest

// A press saves the field that it leaves. If the report came or went just then, it would move
// whatever is being pressed, and the click would miss. So it waits for the release.
pub fn hold_still(event: PointerEvent) {
  if event.button == 0 and not gesture.is_held { @showing = :held(@latest) }
}

task catch_up {
  loop {
    await Window.wait_for(["pointerup", "pointercancel", "blur"])
    @showing = :latest
  }
}

pub view Report() {
  live shown = if @showing is :held(notice) { notice } else { @latest }

  if @shown is some(notice) {
    <div class="report" role="alert">
      <Icon name={icons.triangle_alert}/>
      <p><strong>"This spacing is impossible. "</strong>{notice.words}</p>
      for i, pin in notice.pins key i {
        <button class="small" on.click={desk.commit(desk.project.without_pins([pin.frame]))}>
          "Unpin {desk.master.timecode(pin.frame)}"
        </button>
      }
      if notice.can_fit {
        <button class="small" on.click={desk.commit(@fitted else return)}>
          "Fit the acts to this episode"
        </button>
      }
    </div>
  }
}
