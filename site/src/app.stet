import widgets/dialog
import widgets/shortcuts
import widgets/toasts
import widgets/tooltips
import ./state/desk
import ./state/gesture
import ./views/commands
import ./views/cue_sheet { CueSheet }
import ./views/plans { Plans }
import ./views/preview { Preview }
import ./views/scenes { Scenes }
import ./views/sources
import ./views/timeline { Timeline }
import ./views/top_bar { TopBar }

view Page() {
  var listener = shortcuts.Listener()

  fn press_key(event: KeyEvent) {
    if gesture.is_held {
      if event.key == "Escape" { gesture.cancel() }
    } else if event.key == " " and event.target_is_self {
      // Space plays too, unless it's meant for a control that has the focus.
      event.prevent_default()
      commands.run(:play)
    } else if @listener.press(event, commands.all_shortcuts) is some(command) {
      commands.run(command)
    }
  }

  <div class="dark app" class.dragging={gesture.is_held} on.keydown={press_key(event)}>
    <TopBar/>
    <main>
      if desk.is_damaged { <DamageNotice/> }
      <Timeline/>
      <div class="workbench">
        <div class="column"><Preview/><CueSheet/></div>
        <div class="column"><Plans/><Scenes/></div>
      </div>
    </main>
    <dialog.ConfirmDialog/>
    <toasts.ToastList/>
    <tooltips.Tooltips/>
  </div>
}

view DamageNotice() {
  <p class="alert warning" role="alert">
    if desk.unmended is some(project) {
      "{project.sources.title} has lines that can't be read, so this is the sample. "
      "Mend them first, since any change here takes its place. "
      <button class="small" on.click={sources.open(:unmended(project))}>"Mend its lists"</button>
    } else {
      "The project that was saved here can't be read, so this is the sample."
    }
  </p>
}
