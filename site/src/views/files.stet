// Exporting the breaks, and moving a whole project in and out as a file.
import browser
import icons { Icon }
import json
import uploads
import widgets/menus
import widgets/toasts
import ../rules/cue_points
import ../rules/exports
import ../rules/placement { Placement }
import ../rules/project { Project }
import ../rules/wording
import ../sample/sample
import ../state/cursor
import ../state/desk
import ../state/edits { refuse }
import ./sources

pub view ExportMenu() {
  <menus.Menu class="primary small" disabled={desk.placement is none}>
    view label() { <Icon name={icons.download}/>"Export" }
    if desk.placement is some(placement) {
      <menus.MenuItem on.click={download(exports.as_csv(desk.project, placement), "breaks.csv")}>
        "Cue sheet (CSV)"
      </menus.MenuItem>
      <menus.MenuItem on.click={download(exports.as_json(desk.project, placement), "breaks.json")}>
        "Playlist (JSON)"
      </menus.MenuItem>
      <menus.MenuItem on.click={export_cue_points(placement)}>
        "Cue points (whole seconds)"
      </menus.MenuItem>
    }
  </menus.Menu>
}

pub view ProjectMenu() {
  <menus.Popover class="ghost small" popup_label="Project" popup_class="project-menu">
    view label() { <Icon name={icons.folder_open}/>"Project" }
    <p class="hint">"Your work is saved in this browser as you go, and isn't sent anywhere."</p>
    <button on.click={download(json.encode(desk.project), "project.json")}>"Save a copy"</button>
    <uploads.FileButton
      accept=".json"
      multiple={false}
      on.files={for file in value { open_file(file) }}
    >
      "Open a saved copy"
    </uploads.FileButton>
    <button on.click={open(sample.project())}>"Open the sample"</button>
  </menus.Popover>
}

fn export_cue_points(placement: Placement) {
  text = exports.as_cue_points(desk.project, placement) catch fault {
    return refuse(wording.no_cue_point_reason(fault, desk.master))
  }

  download(text, "cue points.txt")
  displaced = cue_points.displaced(placement, desk.rate)
  if not displaced.is_empty() {
    toasts.show(wording.displaced_notice(displaced, desk.master), duration: 10s)
  }
}

fn download(text: Str, ending: Str) {
  Files.download(File([text], "{desk.project.sources.title} {ending}"))
}

action open_file(file: File) {
  restart if running

  text = await Files.read_text(file) else ""
  if Project.unmended(text) is some(project) {
    menus.close_popover()
    return sources.open(:unmended(project))
  }

  open(
    Project.from_json(text) else return refuse("That file isn't a project that this page saved.")
  )
}

fn open(project: Project) {
  menus.close_popover()
  if desk.is_open(project) { return }
  desk.commit(project.replacing(desk.project))
  cursor.go_to_first_break()
  toasts.show("Opened {project.sources.title}. Undo brings back what was here.")
}
