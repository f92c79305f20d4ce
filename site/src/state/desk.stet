// The project that's open, and all that follows from it.
import storage
import extra/undo
import ../rules/blocked { Blocked }
import ../rules/choosing { Outcome }
import ../rules/episode { Episode }
import ../rules/placement { Placement }
import ../rules/project { Project }
import ../rules/scoring
import ../rules/trouble { Trouble }
import ../sample/sample

var history = undo.History<Project>.new(max_steps: 200)

const storage_key = "project"

// Before a slot saves over text that it couldn't read, it copies that here.
const unread_key = "project.unread"

live slot = storage.slot(
  storage_key,
  sample.project(),
  from_text: Project.from_json,
  on.outside_change: start_afresh(),
)

live stored = @slot.value

pub live is_damaged = @slot.is_unreadable

// A project that was saved here, and can't be opened until its sources have been mended.
pub var unmended: Project? = find_unmended()

// These are apart so that moving a break doesn't read the lists or score the pauses again.
live sources = @stored.sources
live unbreakable = @stored.brief(@episode).unbreakable

pub live episode: Episode = @sources.read() else panic("only sources that can be read are stored")
pub live rate = @episode.rate
pub live master = @episode.master()
pub live blocked = Blocked(@unbreakable)
pub live pauses = scoring.pauses(@episode, @blocked)

live saved_outcome: Outcome = @stored.arrange(@episode, @pauses)

pub live is_saved_possible = @saved_outcome is :placed(_)

// It has the breaks as they were placed, so that the next change starts from them.
pub live saved = if @saved_outcome is :placed(placed) {
  Project { ..@stored, breaks: placed.breaks }
} else {
  @stored
}

// During a drag, the page shows a version of the project that hasn't been saved.
var trial: Project? = none

live outcome: Outcome = @trial?.arrange(@episode, @pauses) else @saved_outcome

pub live project = @trial else @saved
pub live placement: Placement? = if @outcome is :placed(placed) { placed } else { none }
pub live trouble: Trouble? = if @outcome is :impossible(found) { found } else { none }

// The breaks that are drawn and exported were checked against the project that's shown with them.
tested claim if @placement is some(placed) { placed.brief == @project.brief(@episode) }

pub live can_undo = @history.can_undo()
pub live can_redo = @history.can_redo()

// Saves a new version of the project as one step. Returns false if that changed nothing.
pub fn commit(changed: Project) -> ignorable Bool {
  before = copy @saved
  @slot.set(changed)
  if @saved == before { return false }
  @history.record(before)
  true
}

// Whether opening a project would change nothing.
pub fn is_open(other: Project) -> Bool {
  same = Project { ..other, opening: @stored.opening }
  not @is_damaged and (same == @stored or same == @saved)
}

pub fn undo_step() {
  var version = copy @saved
  if @history.undo(edit version) { @slot.set(version) }
}

pub fn redo_step() {
  var version = copy @saved
  if @history.redo(edit version) { @slot.set(version) }
}

pub fn try_out(version: Project?) { @trial = version }

fn find_unmended() -> Project? {
  for key in [storage_key, unread_key] {
    if Project.unmended(Storage.get(:local, key) else "") is some(found) { return found }
  }

  none
}

// Opens `next`, and lets go of the unmended project, unless `next` couldn't be saved.
pub fn replace_unmended(next: Project) {
  commit(next)
  if not @slot.has_failed { _ = Storage.set(:local, unread_key, none) }
  @unmended = find_unmended()
}

// Undo would erase another tab's work, so the history ends when one saves.
fn start_afresh() {
  @history.clear()
  @trial = none
  @unmended = find_unmended()
}
