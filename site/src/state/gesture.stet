// A press of the pointer on a lane, from when it goes down until it's let go or interrupted.
// Nothing is saved until it's let go.
import ../rules/placement { Break }
import ../rules/project { Project }
import ../rules/scale { Scale }
import ../rules/snapping
import ../rules/span { Span }
import ../rules/wording
import ./cursor
import ./desk
import ./edits

pub type Intent = look | move(Break) | protect

data Gesture {
  intent: Intent,
  pointer: Int,
  scale: Scale,
  cursor_before: Int,
  press_x: F64,
  press_frame: Int,
  frame: Int? = none,  // Where it has been dragged to, once it's more than a click.
  refusal: Text? = none,
}

// These are in pixels.
const click_slack = 4.0
const snap_reach = 8.0
const grab_reach = 13.0

var held: Gesture? = none

pub live is_held = @held is not none
pub live held_scale: Scale? = @held?.scale

// Why the break couldn't be dropped where it's being held.
pub live refusal: Text? = @held?.refusal

// The scene that's being drawn out on the Protected lane.
pub live new_scene: Span? = if @held is some(gesture) { scene_of(gesture) } else { none }

// Takes hold of whichever of `breaks` is under the pointer, or else just looks.
pub fn intent_at(event: PointerEvent, scale: Scale, breaks: [Break]) -> Intent {
  frame = scale.frame_at(event.x, event.width)
  nearest = breaks.min_by(each => (each.frame - frame).abs()) else return :look
  if (nearest.frame - frame).abs() <= scale.frame_span(grab_reach, event.width) {
    :move(nearest)
  } else {
    :look
  }
}

pub fn press(event: PointerEvent, scale: Scale, intent: Intent) {
  if event.button != 0 or @held is not none { return }
  frame = scale.frame_at(event.x, event.width)
  @held = Gesture {
    intent,
    pointer: event.id,
    scale,
    cursor_before: if intent is :move(grabbed) { grabbed.frame } else { cursor.frame },
    press_x: event.x,
    press_frame: if intent is :protect { to_cut(frame, event, scale) } else { frame },
  }

  cursor.go_to(if intent is :move(grabbed) { grabbed.frame } else { to_pause(frame, event, scale) })
}

pub fn drag(event: PointerEvent) {
  var gesture = copy own_gesture(event) else return
  if gesture.frame is none and (event.x - gesture.press_x).abs() < click_slack { return }
  frame = landing(gesture, event)
  if gesture.frame == frame { return }
  gesture.frame = frame
  if gesture.intent is :move(grabbed) { gesture.refusal = try_move(grabbed, frame) }
  @held = gesture
  cursor.go_to(frame)
}

pub fn release(event: PointerEvent) {
  gesture = own_gesture(event) else return
  end()
  if gesture.intent is :move(grabbed) and gesture.frame is some(frame) {
    cursor.go_to(grabbed.frame)
    edits.move_break(grabbed, frame)
  }

  if scene_of(gesture) is some(scene) { desk.commit(desk.project.with_scene(scene)) }
}

pub fn cancel() {
  frame = @held?.cursor_before else return
  end()
  cursor.go_to(frame)
}

// A button that's let go in another window may never be reported.
task cancel_on_blur {
  loop {
    await Window.wait_for(["blur"])
    cancel()
  }
}

// Another tab may save during a drag, and what's being held may then be gone.
task cancel_on_change {
  restart on desk.saved

  cancel()
}

fn end() {
  @held = none
  desk.try_out(none)
}

// The gesture that an event belongs to, which a second finger's doesn't.
fn own_gesture(event: PointerEvent) -> Gesture? {
  if @held?.pointer == event.id { @held } else { none }
}

fn landing(gesture: Gesture, event: PointerEvent) -> Int {
  frame = gesture.scale.frame_at(event.x, event.width)
  match gesture.intent {
    :look => frame
    :protect => to_cut(frame, event, gesture.scale)
    :move(grabbed) => {
      wanted = (grabbed.frame + frame - gesture.press_frame).clamp(1, desk.episode.length - 1)
      snapping.snap_break(wanted, reach(event, gesture.scale), desk.pauses, desk.blocked)
    }
  }
}

// Shows what dropping the break here would do, or returns the reason why it can't be.
fn try_move(grabbed: Break, frame: Int) -> Text? {
  moved = desk.saved.with_break_moved(grabbed, frame)
  match moved.arrange(desk.episode, desk.pauses) {
    :placed(placement) => desk.try_out(Project { ..moved, breaks: placement.breaks })
    :impossible(_) if not desk.is_saved_possible => desk.try_out(moved)
    :impossible(trouble) => {
      desk.try_out(none)
      return wording.reason(trouble, moved, desk.episode)
    }
  }

  none
}

fn scene_of(gesture: Gesture) -> Span? {
  if gesture.intent is not :protect { return none }
  (from, to) = (gesture.press_frame, try gesture.frame)
  if from == to { none } else { Span { start: min(from, to), end: max(from, to) } }
}

// Holding Alt turns the snapping off.
fn reach(event: PointerEvent, scale: Scale) -> Int {
  if event.alt { 0 } else { scale.frame_span(snap_reach, event.width) }
}

fn to_cut(frame: Int, event: PointerEvent, scale: Scale) -> Int {
  snapping.snap_to_cut(frame, reach(event, scale), [0] + desk.episode.cuts + [desk.episode.length])
}

fn to_pause(frame: Int, event: PointerEvent, scale: Scale) -> Int {
  snapping.best_pause(frame, reach(event, scale), desk.pauses) else frame
}
