// The seconds on either side of the cursor, lane by lane.
import ../rules/scale { Scale }
import ../state/cursor
import ../state/desk
import ./lanes { Clips, Lane }

const seconds_each_side = 10

live reach = desk.rate.frames_in(seconds_each_side)
live scale = Scale { start: cursor.frame - @reach, end: cursor.frame + @reach }

pub view CloseUp() {
  live episode = desk.episode
  live numbers = (@episode.shot_number(@scale.start), @episode.shot_number(@scale.end))
  live shots = List.filled_by(@numbers.1 - @numbers.0 + 1, i => @episode.shot(@numbers.0 + i))

  <div class="lanes close-up">
    <Lane name="" class="ruler">
      for seconds in -seconds_each_side..seconds_each_side by 2 {
        <span style.left="{50 + 50 * seconds / seconds_each_side}%">
          if seconds > 0 { "+{seconds} s" } else if seconds < 0 { "−{-seconds} s" }
        </span>
      }
    </Lane>
    if not @scale.visible(desk.project.scenes).is_empty() {
      <Lane name="Protected" class="protected">
        <Clips spans={desk.project.scenes} scale={@scale}/>
      </Lane>
    }
    <Lane name="Shots" class="shots"><Clips spans={@shots} scale={@scale}/></Lane>
    <Lane name="Dialogue" class="dialogue"><Clips spans={@episode.lines} scale={@scale}/></Lane>
    <Lane name="Music" class="music"><Clips spans={@episode.music} scale={@scale}/></Lane>
    <div class="overlay">
      <div
        class="cursor"
        class.on-break={cursor.selected is not none}
        style.left="{@scale.left(cursor.frame)}%"
      ></div>
    </div>
  </div>
}
