import icons { Icon }
import ../state/desk
import ./commands { CommandButton }
import ./controls { IconButton }
import ./files { ExportMenu, ProjectMenu }
import ./help { Help }
import ./sources { SourcesDialog }

pub view TopBar() {
  var shows_help = false

  <header class="top-bar">
    <h1><Icon name={icons.clapperboard}/>"Placing the Ad Breaks"</h1>
    <p class="episode">
      <strong>{desk.project.sources.title}</strong>
      <span>"{desk.rate.timecode(desk.episode.length)} at {desk.rate.label}"</span>
    </p>
    <div class="tools">
      <CommandButton command={:undo} icon={icons.undo_2} disabled={not desk.can_undo}/>
      <CommandButton command={:redo} icon={icons.redo_2} disabled={not desk.can_redo}/>
      <IconButton
        label="How it works"
        icon={icons.circle_question_mark}
        on.click={@shows_help = true}
      />
      <ProjectMenu/>
      <button class="ghost small" on.click={sources.open(:this_episode)}>
        <Icon name={icons.pencil}/>"Edit the lists"
      </button>
      <button class="small" on.click={sources.open(:new_episode)}>
        <Icon name={icons.clipboard_paste}/>"Paste an episode"
      </button>
      <ExportMenu/>
    </div>
  </header>
  if @shows_help { <Help on.close={@shows_help = false}/> }
  <SourcesDialog/>
}
