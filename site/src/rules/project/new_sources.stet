// Gives a project the sources that the editor has pasted or corrected.
part of project

// The scenes and pins move to any new rate or start. If the lists are new, the breaks are thrown
// away, so that they're picked afresh.
pub fn Project.with_sources(self, sources: Sources, keep: Keep) -> Project {
  // All that's claimed of moving holds for this too.
  claim if succeeds {
    @moved_to(sources, keep) returns moved
      and (result == moved or result == Project { ..moved, breaks: [] })
  }

  claim if fails misfit { @moved_to(sources, keep) fails same and same == misfit }

  // The breaks aren't thrown away while the lists are read just as they were.
  claim if succeeds
      and sources == Sources { ..@sources, title: sources.title, length: sources.length } {
    result.breaks == @breaks
  }

  moved = @moved_to(sources, keep)
  if has_new_lists(sources, @sources) { moved.unsettled() } else { moved }
}

// A new title or length doesn't make the lists new, but any other edit to them or to the rate does.
// The exception is one that goes with a new start, or a new way for a list to count. Those only
// name frames, so the lists are then new just if they've come to be on other frames.
fn has_new_lists(sources: Sources, last: Sources) -> Bool {
  before = Sources { ..last, title: sources.title, length: sources.length }
  if sources == before { return false }
  if sources.start == before.start and sources.origins == before.origins { return true }
  now = sources.read() else return true
  then = before.read() else return true
  Episode { ..now, start: then.start } != then
}

// If timecodes are kept, a frame can't take a break if its timecode was inside a scene.
pub proof fn protected_timecodes_stay_so(project: Project, sources: Sources, frame: Size) {
  spec before = project.sources.master()
  spec after = sources.master()
  spec timecode = after.timecode_parts(frame)
  claim if project.with_sources(sources, :timecodes) returns changed {
    every i, scene in project.scenes {
      if before.timecode_parts(scene.start) < timecode < before.timecode_parts(scene.end) {
        changed.scenes[i].is_split_at(frame)
      }
    }
  }

  prove every other: Size {
    (frame < other) == (timecode < after.timecode_parts(other))
      and (other < frame) == (after.timecode_parts(other) < timecode)
  } by {
    timecodes_go_up(after, frame, other)
  }
}
