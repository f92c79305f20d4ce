// One plan's row of the timeline, with its acts and a handle for each of its breaks.
import icons { Icon }
import ../rules/placement { Break, act_lengths }
import ../rules/plan { Plan }
import ../rules/scale { Scale }
import ../state/cursor
import ../state/desk
import ../state/edits
import ../state/gesture
import ../state/player
import ./lanes { Lane }

pub view PlanLane(index: Size, plan: Plan, scale: Scale) {
  live breaks = cursor.breaks.filter(each => each.tier <= index)

  fn press(event: PointerEvent) {
    if event.button == 0 and not gesture.is_held { cursor.watch_on(index) }
    gesture.press(event, scale, gesture.intent_at(event, scale, @breaks))
  }

  <Lane
    name={plan.name}
    detail="{plan.breaks} × {plan.ad_seconds} s"
    class="plan"
    data-plan={index}
    on.press={press(value)}
  >
    if desk.placement is some(placement) {
      for i, size in act_lengths(placement.frames(index), desk.episode.length) key i {
        <div class="act" style.width="{scale.width(size)}%">{desk.rate.duration(size)}</div>
      }
    }
    for i, each in @breaks key i {
      <Handle of={each} number={i + 1} plan_index={index} plan={plan} scale={scale}/>
    }
  </Lane>
}

view Handle(of: Break, number: Int, plan_index: Size, plan: Plan, scale: Scale) {
  live is_pinned = desk.project.is_pinned_in(plan_index, of.frame)
  live pin_note = if @is_pinned { ", pinned" } else { "" }
  live is_selected = of.frame == cursor.frame and plan_index == cursor.plan_index

  fn select() {
    cursor.watch_on(plan_index)
    cursor.go_to(of.frame)
  }

  fn nudge(event: KeyEvent) {
    direction: edits.Direction = match event.key {
      "ArrowLeft" => :earlier
      "ArrowRight" => :later
      else => return
    }

    event.prevent_default()
    if gesture.is_held { return }
    select()
    if event.shift { edits.step_pause(direction) } else { edits.step_frame(direction) }
  }

  <button
    class="plain handle"
    class.unplaced={desk.placement is none}
    aria-label="{plan.name} break at {desk.master.timecode(of.frame)}{@pin_note}"
    aria-pressed={@is_selected}
    style.left="{min(scale.left(of.frame), 100.0)}%"
    on.click={select()}
    on.keydown={nudge(event)}
    on.keydown.space.prevent={if @is_selected { player.toggle() } else { select() }}
  >
    if @is_pinned { <Icon name={icons.pin}/> } else { "{number}" }
  </button>
}
