// The whole episode, with a lane for each kind of thing in it and for each plan.
import icons { Icon }
import ../rules/reading_times { BadTime, read_typed_time }
import ../rules/scale { Scale, ruler_marks }
import ../rules/wording
import ../state/cursor
import ../state/desk
import ../state/edits
import ../state/gesture
import ./commands { CommandButton }
import ./lanes { Clips, CursorLine, Lane, Plot, bars, stems }
import ./plan_lane { PlanLane }
import ./report { Report }

const guide =
  "Drag a break to move and pin it. Drag along the Protected lane to keep a scene whole."

live whole = Scale { start: 0, end: desk.episode.length }

fn look(event: PointerEvent) { gesture.press(event, @whole, :look) }

pub view Timeline() {
  <section class="panel timeline" aria-label="Timeline">
    <header>
      <h2>"Timeline"</h2>
      <p class="hint guide" class.refused={gesture.refusal is not none} role="status">
        {gesture.refusal else guide}
      </p>
      <div class="tools">
        <GoTo/>
        <CommandButton command={:previous_break} icon={icons.skip_back}/>
        <CommandButton command={:next_break} icon={icons.skip_forward}/>
        <button
          class="ghost small"
          data-tip="Move every break that isn't pinned to the best pause for it"
          disabled={desk.placement is none}
          on.click={edits.choose_again()}
        >
          <Icon name={icons.sparkles}/>
          "Choose again"
        </button>
      </div>
    </header>
    <div class="scroller">
      <div class="lanes">
        <Ruler/>
        <Lane name="Protected" class="protected" on.press={gesture.press(value, @whole, :protect)}>
          <Clips spans={desk.project.scenes} scale={@whole}/>
          if gesture.new_scene is some(scene) { <Clips spans={[scene]} scale={@whole}/> }
        </Lane>
        <EpisodeLanes/>
        for index, plan in desk.project.plans key index {
          <PlanLane index={index} plan={plan} scale={@whole}/>
        }
        <Markers/>
      </div>
    </div>
    <Report/>
  </section>
}

// The keyboard's way to look at any frame, as a click on a lane does.
view GoTo() {
  var time = ""

  fn go() {
    cursor.go_to(frame_to_look_at(@time)) catch fault {
      return edits.refuse(wording.bad_time_reason(fault, "a time", desk.master))
    }

    @time = ""
  }

  <form class="go-to" on.submit={go()}>
    <input aria-label="Go to" autocomplete="off" placeholder="Go to a time" value={edit @time}/>
  </form>
}

fn frame_to_look_at(time: Str) -> Int {
  frame = read_typed_time(time, desk.master, :nearest)
  if frame > desk.episode.length { fail BadTime.after_end }
  frame
}

// Lines down through every lane, which show what each break and the cursor pass through.
view Markers() {
  <div class="overlay">
    for i, each in cursor.breaks key i {
      <div class="marker" style.left="{@whole.left(each.frame)}%"></div>
    }
    <CursorLine scale={@whole}/>
  </div>
}

view Ruler() {
  <Lane name="" class="ruler" on.press={look(value)}>
    for seconds in ruler_marks(desk.master.start, desk.episode.length / desk.rate.base) {
      <span style.left="{@whole.left(desk.master.first_frame_from(seconds))}%">
        {desk.master.label(seconds)}
      </span>
    }
  </Lane>
}

view EpisodeLanes() {
  live episode = desk.episode

  <Lane
    name="Shots"
    detail={(@episode.cuts.size + 1).with_commas()}
    class="shots"
    on.press={look(value)}
  >
    <Plot path={stems(@episode.cuts.map(cut => (cut, 100)))} label="Shot changes" scale={@whole}/>
    if not @episode.dissolves.is_empty() {
      <div class="dissolves">
        <Plot path={bars(@episode.dissolves)} label="Dissolves" scale={@whole}/>
      </div>
    }
  </Lane>
  <Lane
    name="Dialogue"
    detail={@episode.lines.size.with_commas()}
    class="dialogue"
    on.press={look(value)}
  >
    <Plot path={bars(@episode.lines)} label="Spoken lines" scale={@whole}/>
  </Lane>
  <Lane
    name="Music"
    detail={@episode.music.size.with_commas()}
    class="music"
    on.press={look(value)}
  >
    <Clips spans={@episode.music} scale={@whole}/>
  </Lane>
  <Lane name="Pauses" detail={desk.pauses.size.with_commas()} class="pauses" on.press={look(value)}>
    <Plot
      path={stems(desk.pauses.map(pause => (pause.frame, pause.points)))}
      label="Possible breaks, taller for a higher score"
      scale={@whole}
    />
    if desk.trouble is some(:no_pause(_, stretch)) {
      <div class="at-fault"><Clips spans={[stretch]} scale={@whole}/></div>
    }
  </Lane>
}
