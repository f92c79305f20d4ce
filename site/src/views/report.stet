// Says why the breaks can't be placed, and offers the usual way out.
import icons { Icon }
import ../rules/trouble { Trouble }
import ../rules/wording
import ../state/desk

pub view Report(trouble: Trouble) {
  live fitted = desk.project.with_plans_fitted(trouble.cramped_plans(), desk.episode)

  <div class="report" role="alert">
    <Icon name={icons.triangle_alert}/>
    <p>
      <strong>"This spacing is impossible. "</strong>
      "{wording.reason(trouble, desk.project, desk.episode)} {wording.advice(trouble)}"
    </p>
    for i, pin in trouble.pins_at_fault() key i {
      <button class="small" on.click={desk.commit(desk.project.without_pins([pin.frame]))}>
        "Unpin {desk.master.timecode(pin.frame)}"
      </button>
    }
    if @fitted != desk.project {
      <button class="small" on.click={desk.commit(@fitted)}>"Fit the acts to this episode"</button>
    }
  </div>
}
