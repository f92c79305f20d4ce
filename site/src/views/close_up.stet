// The seconds on either side of the cursor, lane by lane.
import ../rules/scale { Scale }
import ../state/cursor
import ../state/desk
import ../state/gesture
import ../state/player
import ./lanes { Clips, CursorLine, Lane }

const seconds_each_side = 10

live reach = desk.rate.frames_in(seconds_each_side)

// It's centered on the cursor, but holds still while the cursor is dragged across it.
live scale = if gesture.held_scale is some(held) and held == @pressed_scale {
  held
} else {
  Scale { start: cursor.frame - @reach, end: cursor.frame + @reach }
}

var pressed_scale: Scale? = none

fn press(event: PointerEvent) {
  shown = copy @scale
  @pressed_scale = shown
  in_reach = cursor.breaks.filter(each => each == cursor.selected)
  gesture.press(event, shown, gesture.intent_at(event, shown, in_reach))
}

pub view CloseUp() {
  live episode = desk.episode
  live numbers = (@episode.shot_number(@scale.start), @episode.shot_number(@scale.end))
  live shots = List.filled_by(@numbers.1 - @numbers.0 + 1, i => @episode.shot(@numbers.0 + i))

  <div class="lanes close-up">
    <Lane name="" class="ruler" on.press={press(value)}>
      for seconds in -seconds_each_side..seconds_each_side by 2 {
        <span style.left="{50 + 50 * seconds / seconds_each_side}%">
          if seconds > 0 { "+{seconds} s" } else if seconds < 0 { "−{-seconds} s" }
        </span>
      }
    </Lane>
    if not desk.project.scenes.is_empty() {
      <Lane name="Protected" class="protected" on.press={press(value)}>
        <Clips spans={desk.project.scenes} scale={@scale}/>
      </Lane>
    }
    <Lane name="Shots" class="shots" on.press={press(value)}>
      <Clips spans={@shots} scale={@scale}/>
      <div class="dissolves"><Clips spans={@episode.dissolves} scale={@scale}/></div>
    </Lane>
    <Lane name="Dialogue" class="dialogue" on.press={press(value)}>
      <Clips spans={@episode.lines} scale={@scale}/>
    </Lane>
    <Lane name="Music" class="music" on.press={press(value)}>
      <Clips spans={@episode.music} scale={@scale}/>
    </Lane>
    <div class="overlay">
      <CursorLine scale={@scale}/>
      if player.frame is some(frame) {
        <div class="playhead" style.left="{@scale.left(frame)}%"></div>
      }
    </div>
  </div>
}
