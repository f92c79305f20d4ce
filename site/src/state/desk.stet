// The project that's open, and all that follows from it.
import storage
import extra/undo
import ../rules/blocked { Blocked }
import ../rules/choosing { Outcome }
import ../rules/episode { Episode }
import ../rules/placement { Placement }
import ../rules/project { Project }
import ../rules/scoring
import ../rules/trouble { Trouble }
import ../sample/sample

var history = undo.History<Project>.new(max_steps: 200)

// Undo would erase another tab's work, so the history ends when one saves.
live slot = storage.slot(
  "project",
  sample.project(),
  from_text: Project.from_json,
  on.outside_change: @history.clear(),
)

live stored = @slot.value

// These are apart so that moving a break doesn't read the lists or score the pauses again.
live sources = @stored.sources
live unbreakable = @stored.brief(@episode).unbreakable

pub live episode: Episode = @sources.read() else panic("only sources that can be read are stored")
pub live rate = @episode.rate
pub live blocked = Blocked(@unbreakable)
pub live pauses = scoring.pauses(@episode, @blocked)

live outcome: Outcome = @stored.arrange(@episode, @pauses)

pub live placement: Placement? = if @outcome is :placed(placed) { placed } else { none }
pub live trouble: Trouble? = if @outcome is :impossible(found) { found } else { none }

// It has the breaks as they're shown, so that the next change starts from them.
pub live project = Project { ..@stored, breaks: @placement?.breaks else @stored.breaks }

pub live can_undo = @history.can_undo()
pub live can_redo = @history.can_redo()

// Saves a new version of the project as one step. Returns false if that changed nothing.
pub fn commit(changed: Project) -> ignorable Bool {
  before = copy @project
  @slot.set(changed)
  if @project == before { return false }
  @history.record(before)
  true
}

pub fn undo_step() {
  var version = copy @project
  if @history.undo(edit version) { @slot.set(version) }
}

pub fn redo_step() {
  var version = copy @project
  if @history.redo(edit version) { @slot.set(version) }
}
