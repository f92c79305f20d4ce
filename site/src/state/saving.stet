// Puts what was entered in the episode's dialog on the desk.
import ../rules/episode { Sources }
import ../rules/project { Keep, Project }
import ../rules/wording
import ./cursor
import ./desk
import ./edits { refuse }

// What the dialog is open on. An unmended project is a saved one that can't be opened until its
// sources have been put right.
pub type Subject = new_episode | this_episode | unmended(Project)

// The project that the dialog's sources go into. A new episode keeps the plans, but not the last
// one's scenes or pins.
pub fn Subject.project(self) -> Project {
  match self {
    :new_episode => {
      sources = desk.project.sources.for_next_episode()
      Project { sources, plans: desk.project.plans }.replacing(desk.project)
    }
    :this_episode => desk.project
    :unmended(project) => project.replacing(desk.project)
  }
}

// The sources have to be readable. Returns false, and tells the editor why, if the scenes and pins
// can't be kept as she asked.
pub fn save(subject: Subject, entered: Sources, keep: Keep) -> Bool {
  title = if entered.title.is_blank() { "Untitled episode" } else { entered.title.trim() }
  target = subject.project()
  changed = target.with_sources(Sources { ..entered, title }, keep) catch misfit {
    refuse(wording.misfit_reason(misfit, target.sources.master()))
    return false
  }

  if subject is :unmended(project) and project == desk.unmended {
    desk.replace_unmended(changed)
  } else {
    desk.commit(changed)
  }

  if subject is not :this_episode { cursor.go_to_first_break() }
  true
}
