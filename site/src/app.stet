import icons { Icon }
import widgets/toasts
import widgets/tooltips
import ./state/desk
import ./views/controls { IconButton }
import ./views/plans { Plans }
import ./views/timeline { Timeline }

view Page() {
  <div class="dark app">
    <TopBar/>
    <main>
      <Timeline/>
      <div class="workbench">
        <div class="column"></div>
        <div class="column"><Plans/></div>
      </div>
    </main>
    <toasts.ToastList/>
    <tooltips.Tooltips/>
  </div>
}

view TopBar() {
  <header class="top-bar">
    <h1><Icon name={icons.clapperboard}/>"Placing the Ad Breaks"</h1>
    <p class="episode">
      <strong>{desk.project.sources.title}</strong>
      <span>"{desk.rate.timecode(desk.episode.length)} at {desk.rate.label}"</span>
    </p>
    <div class="tools">
      <IconButton
        label="Undo"
        icon={icons.undo_2}
        disabled={not desk.can_undo}
        on.click={desk.undo_step()}
      />
      <IconButton
        label="Redo"
        icon={icons.redo_2}
        disabled={not desk.can_redo}
        on.click={desk.redo_step()}
      />
    </div>
  </header>
}
