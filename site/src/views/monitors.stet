// The last frame before the cursor and the first one after it, with the ads between them.
import icons { Icon }
import ../rules/span { Span }
import ../rules/timecode { minutes_and_seconds }
import ../state/cursor
import ../state/desk
import ../state/player
import ./footage { Footage }
import ./stand_in { StandIn }

pub view Monitors() {
  live lines = desk.episode.lines
  live last_line = @lines.filter(line => line.end <= cursor.frame).max_by(line => line.end)
  live next_line = @lines.first_where(line => line.start >= cursor.frame)

  <div class="monitors" data-playing={player.stage?.name}>
    <figure class="before">
      if cursor.frame == 0 {
        <div class="screen"></div>
      } else {
        <Screen frame={player.frame_before} run={player.run_before}/>
      }
      <Quote title="Last line" line={@last_line}/>
    </figure>
    <Slate/>
    <figure class="after">
      <Screen frame={player.frame_after} run={player.run_after}/>
      <Quote title="Next line" line={@next_line}/>
    </figure>
  </div>
}

view Screen(frame: Int, run: Span?) {
  <div class="screen">
    if footage.is_loaded {
      <Footage frame={frame} run={run}/>
    } else {
      <StandIn frame={frame}/>
    }
    <p class="burn-in">
      <span>"Shot {desk.episode.shot_number(frame)}"</span>
      if desk.episode.music.first_where(cue => cue.has(frame)) is some(cue) {
        <span class="cue"><Icon name={icons.music}/>{cue.label}</span>
      }
      <span class="timecode end">{desk.master.timecode(frame)}</span>
    </p>
    if desk.episode.lines.last_where(line => line.has(frame)) is some(line) {
      <p class="subtitle"><span>{words_of(line)}</span></p>
    }
  </div>
}

view Slate() {
  <div class="slate" class.has-ads={cursor.number is not none}>
    if cursor.number is none {
      <span>"No break"</span>
    } else {
      <span>"Ads"</span>
      <strong>{minutes_and_seconds(player.ad_seconds_left)}</strong>
    }
  </div>
}

view Quote(title: Str, line: Span?) {
  <figcaption>
    <span class="muted">"{title} "</span>
    if line is some(spoken) { {words_of(spoken)} } else { "(none)" }
  </figcaption>
}

fn words_of(line: Span) -> Text {
  if line.label.is_empty() { "(speech)" } else { line.label }
}
