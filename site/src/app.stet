import widgets/dialog
import widgets/shortcuts
import widgets/toasts
import widgets/tooltips
import ./views/commands
import ./views/cue_sheet { CueSheet }
import ./views/plans { Plans }
import ./views/preview { Preview }
import ./views/scenes { Scenes }
import ./views/timeline { Timeline }
import ./views/top_bar { TopBar }

view Page() {
  var listener = shortcuts.Listener()

  <div
    class="dark app"
    on.keydown={
      if @listener.press(event, commands.all_shortcuts) is some(command) { commands.run(command) }
    }
  >
    <TopBar/>
    <main>
      <Timeline/>
      <div class="workbench">
        <div class="column"><Preview/><CueSheet/></div>
        <div class="column"><Plans/><Scenes/></div>
      </div>
    </main>
    <dialog.ConfirmDialog/>
    <toasts.ToastList/>
    <tooltips.Tooltips/>
  </div>
}
