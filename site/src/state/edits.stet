// Pinning and moving breaks by hand. One that would make the spacing impossible is refused, so that
// a slip doesn't take every other break off the timeline.
import widgets/toasts
import ../rules/placement { Break }
import ../rules/project { Project }
import ../rules/wording
import ./cursor
import ./desk

pub type Direction = earlier | later

// Tells the editor why something that she asked for wasn't done.
pub fn refuse(reason: Str) { toasts.show(reason, kind: :warning, duration: 7s) }

// Commits a change that puts a break at `frame`, and looks at it. If the spacing is already
// impossible, any clear frame is allowed, since it may take several changes to mend.
fn commit_break(changed: Project, frame: Int) {
  if wording.obstacle(changed, desk.episode, frame) is some(obstacle) {
    return refuse("A break can't go there, because that's {obstacle}.")
  }

  if desk.trouble is none and changed.arrange(desk.episode, desk.pauses) is :impossible(trouble) {
    return refuse(wording.reason(trouble, changed, desk.episode))
  }

  desk.commit(changed)
  cursor.go_to(frame)
}

pub fn move_break(moved: Break, frame: Int) {
  if frame == moved.frame { return }
  if desk.project.is_pinned(frame) { return refuse("Another break is pinned there.") }
  commit_break(desk.project.with_break_moved(moved, frame), frame)
}

// While the spacing is impossible, the break at the cursor may be a heavier plan's.
pub live is_on_pin = cursor.selected is some(held)
  and desk.project.is_pinned_in(max(cursor.plan_index, held.tier), held.frame)

// Pins or unpins the break at the cursor. If there's none, it pins one for the plan being watched.
pub fn toggle_pin() {
  if @is_on_pin {
    desk.commit(desk.project.without_pins([cursor.frame]))
  } else {
    pin = cursor.selected else Break { frame: cursor.frame, tier: cursor.plan_index }
    commit_break(desk.project.with_pin(pin), pin.frame)
  }
}

// A break hops over a line, a dissolve or a scene that's in its way. The cursor alone can go
// anywhere.
pub fn step_frame(direction: Direction) {
  frame = if direction is :later { cursor.frame + 1 } else { cursor.frame - 1 }
  moved = cursor.selected else return cursor.go_to(frame)
  stretch = desk.blocked.around(frame) else return move_break(moved, frame)
  move_break(moved, if direction is :later { stretch.end } else { stretch.start })
}

pub fn step_pause(direction: Direction) {
  frame = next_of(desk.pauses.map(pause => pause.frame), direction) else return
  if cursor.selected is some(moved) { move_break(moved, frame) } else { cursor.go_to(frame) }
}

// Looks at the next break, without moving any.
pub fn step_break(direction: Direction) {
  frames = desk.placement?.frames(cursor.plan_index) else cursor.breaks.map(pin => pin.frame)
  cursor.go_to(next_of(frames, direction) else return)
}

fn next_of(frames: [Int], direction: Direction) -> Int? {
  match direction {
    :earlier => frames.last_where(frame => frame < cursor.frame)
    :later => frames.first_where(frame => frame > cursor.frame)
  }
}

pub fn choose_again() {
  if not desk.commit(desk.project.unsettled()) {
    toasts.show("These are already the breaks that it would choose.")
  }
}
