import widgets/dialog
import widgets/shortcuts
import widgets/toasts
import widgets/tooltips
import ./rules/project { Project }
import ./state/desk
import ./state/gesture
import ./views/commands
import ./views/cue_sheet { CueSheet }
import ./views/plans { Plans }
import ./views/preview { Preview }
import ./views/report
import ./views/scenes { Scenes }
import ./views/sources
import ./views/timeline { Timeline }
import ./views/top_bar { TopBar }

view Page() {
  var listener = shortcuts.Listener()

  fn press_key(event: KeyEvent) {
    if gesture.is_held {
      if event.key == "Escape" { gesture.cancel() }
    } else if event.key == " " and event.target_is_self {
      // Space plays too, unless it's meant for a control that has the focus.
      event.prevent_default()
      commands.run(:play)
    } else if @listener.press(event, commands.all_shortcuts) is some(command) {
      commands.run(command)
    }
  }

  <div class="dark app" class.dragging={gesture.is_held} on.keydown={press_key(event)}>
    <TopBar/>
    <main on.pointerdown={report.hold_still(event)}>
      if desk.unmended is some(project) {
        <MendingOffer project={project}/>
      } else if desk.is_damaged {
        <p class="alert warning" role="alert">
          "The project that was saved here can't be read, so this is the sample."
        </p>
      }
      <Timeline/>
      <div class="workbench">
        <div class="column"><Preview/><CueSheet/></div>
        <div class="column"><Plans/><Scenes/></div>
      </div>
    </main>
    <dialog.ConfirmDialog/>
    <toasts.ToastList/>
    <tooltips.Tooltips/>
  </div>
}

view MendingOffer(project: Project) {
  action discard() {
    skip if running

    is_sure = await dialog.confirm(
      "Discard {project.sources.title} for good?",
      accept: "Discard",
      decline: "Keep it",
      is_destructive: true,
    )
    if is_sure { desk.replace_unmended(desk.saved) }
  }

  <p class="alert warning" role="alert">
    "{project.sources.title} has lines that can't be read, so it's put aside until they're mended. "
    <button class="small" on.click={sources.open(:unmended(project))}>"Mend its lists"</button>
    <button class="ghost small" on.click={discard()}>"Discard it"</button>
  </p>
}
