// What it would be like to break at the cursor.
import icons { Icon }
import ../rules/playback
import ../rules/scoring
import ../rules/wording
import ../state/cursor
import ../state/desk
import ../state/edits
import ../state/player
import ./close_up { CloseUp }
import ./commands { CommandButton }
import ./footage { FootageChooser }
import ./monitors { Monitors }

pub view Preview() {
  <section class="panel preview" aria-label="Preview">
    <header>
      <h2>
        if cursor.number is some(number) {
          "Break {number} on {cursor.plan.name}"
        } else {
          "No break on {cursor.plan.name}"
        }
      </h2>
      <Clocks/>
      <Tools/>
    </header>
    <Monitors/>
    <CloseUp/>
    if wording.obstacle(desk.project, desk.episode, cursor.frame) is some(obstacle) {
      <p class="score blocked">"A break can't go here, because this is {obstacle}."</p>
    } else {
      <ScoreCard/>
    }
    <FootageChooser/>
  </section>
}

view Tools() {
  <div class="tools">
    <CommandButton command={:earlier_pause} icon={icons.chevrons_left}/>
    <CommandButton command={:earlier_frame} icon={icons.chevron_left}/>
    <CommandButton command={:later_frame} icon={icons.chevron_right}/>
    <CommandButton command={:later_pause} icon={icons.chevrons_right}/>
    <button class="small pin" on.click={edits.toggle_pin()}>
      <Icon name={if edits.is_on_pin { icons.pin_off } else { icons.pin }}/>
      if edits.is_on_pin { "Unpin" } else if cursor.selected is none { "Pin here" } else { "Pin" }
    </button>
    <button class="small play" on.click={player.toggle()}>
      <Icon name={if player.is_playing { icons.square } else { icons.play }}/>
      if player.is_playing { "Stop" } else { "Play" }
    </button>
  </div>
}

view Clocks() {
  // The cursor is at the end of the frame before it, which is when a break's ads would begin.
  live viewing = if cursor.frame == 0 {
    some(0)
  } else {
    playback.viewing_time(cursor.acts, cursor.frame - 1).map(time => time + 1)
  }

  <dl class="clocks">
    <div><dt>"Episode"</dt><dd class="timecode">{desk.master.timecode(cursor.frame)}</dd></div>
    if desk.placement is not none and @viewing is some(time) {
      <div><dt>"Viewing"</dt><dd class="timecode">{desk.rate.timecode(time)}</dd></div>
    }
  </dl>
}

view ScoreCard() {
  live score = scoring.score(desk.episode, cursor.frame)

  <div class="score">
    <p class="total"><strong>"{@score.total()}"</strong>" out of 100"</p>
    <Points
      label={if @score.is_on_cut { "On a shot change" } else { "Mid-shot" }}
      points={@score.for_cut()}
      most={scoring.cut_points}
    />
    <Points
      label="{seconds(@score.quiet_before)} s quiet before"
      points={@score.for_before}
      most={scoring.points_before}
    />
    <Points
      label="{seconds(@score.quiet_after)} s quiet after"
      points={@score.for_after}
      most={scoring.points_after}
    />
    <Points
      label={@score.music.label}
      points={@score.music.points}
      most={scoring.Music.just_ended.points}
    />
  </div>
}

view Points(label: Str, points: Int, most: Int) {
  <p class="points">
    <span>"{label} "</span>
    <span class="muted">"{points}/{most}"</span>
    <span class="gauge"><span style.width="{100 * points / most}%"></span></span>
  </p>
}

fn seconds(frames: Int) -> Text { (F64(desk.rate.milliseconds(frames)) / 1000.0).to_fixed(1) }
