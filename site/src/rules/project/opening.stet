// Reads a project that was saved, in the browser or as a copy.
part of project

// Reads a saved project, unless it's damaged.
pub fn Project.from_json(text: Str) -> Project? {
  project = try decode(text)
  if project.sources.read() is none { none } else { project }
}

// Reads a saved project whose only fault is in its sources, such as a marked line or a length
// that's too long. An earlier version of the page may have let that through, and it mustn't cost
// the editor her work.
pub fn Project.unmended(text: Str) -> Project? {
  project = try decode(text)
  if project.sources.read() is none { project } else { none }
}

fn decode(text: Str) -> Project? {
  project = try json.try_decode<Project>(text)
  if are_within(latest_hours, project.scenes, project.pins, project.sources.rate) {
    project
  } else {
    none
  }
}

// This project, as another episode that takes the place of `last`.
pub fn Project.replacing(self, last: Project) -> Project {
  claim result.opening != last.opening and result == Project { ..self, opening: result.opening }

  Project { ..self, opening: last.opening +% 1 }
}
