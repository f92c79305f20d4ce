// Turns a project into a brief for the search, and claims what then holds of its breaks.
part of project

pub fn Project.brief(self, episode: Episode) -> Brief {
  // Only speech, dissolves and scenes keep a break away. Music never does.
  claim every span in result.unbreakable {
    episode.lines.has(span)
      or episode.dissolves.has(span)
      or any scene in @scenes { scene.start <= span.start and span.end <= scene.end }
  }

  // None of them is left out, and nor is any plan.
  claim every span in episode.lines + episode.dissolves { result.unbreakable.has(span) }
  claim every scene in @scenes {
    scene.start >= episode.length or any span in result.unbreakable {
      span.start == scene.start and span.end == min(scene.end, episode.length)
    }
  }

  claim result.length == episode.length and result.spacings.size == @plans.size
  claim every i, plan in @plans {
    result.spacings[i].shortest == plan.shortest_act * episode.rate.base
  }

  scenes = @scenes
    .filter(scene => scene.start < episode.length)
    .map(scene => Span { start: scene.start, end: min(scene.end, episode.length) })
  Brief {
    length: episode.length,
    unbreakable: episode.lines + episode.dissolves + scenes,
    spacings: @plans.map(plan => plan.spacing(episode.rate)),
    pins: @pins,
  }
}

pub fn Project.arrange(self, episode: Episode, pauses: [Pause]) -> Outcome {
  // Nobody is cut off in the middle of a line, and no protected scene is interrupted.
  claim if result is :placed(placement) {
    every each in placement.breaks {
      (every line in episode.lines { not (line.start < each.frame < line.end) })
        and every scene in @scenes { not (scene.start < each.frame < scene.end) }
    }
  }

  // No dissolve or wipe is cut in two.
  claim if result is :placed(placement) {
    every each in placement.breaks {
      every dissolve in episode.dissolves { not (dissolve.start < each.frame < dissolve.end) }
    }
  }

  // Each plan gets the breaks that it asks for, and none of the editor's pins is dropped.
  claim if result is :placed(placement) {
    (every i, plan in @plans { placement.frames(i).size == plan.breaks })
      and every pin in @pins { placement.frames(pin.tier).has(pin.frame) }
  }

  // Every act lasts as long as its plan allows, in seconds, and together they make the episode.
  claim if result is :placed(placement) {
    placement.brief.length == episode.length and every i, plan in @plans {
      every act in act_lengths(placement.frames(i), episode.length) {
        plan.shortest_act * episode.rate.base <= act <= plan.longest_act * episode.rate.base
      }
    }
  }

  choosing.choose(@brief(episode), episode.rate, pauses, previous: @breaks)
}

// This goes from the pasted text to the breaks: none falls between the two times that a line of the
// dialogue starts with, whatever the lines around it are and whichever way the list counts.
pub proof fn pasted_speech_is_unbroken(project: Project, pauses: [Pause]) {
  spec counting = project.sources.timebase(project.sources.origins.dialogue)
  claim if project.sources.read() returns some(episode)
      and project.arrange(episode, pauses) returns :placed(placement) {
    every line in lines_of(project.sources.dialogue) {
      if stated_times(line, counting) is some((start, end)) {
        every each in placement.breaks { not (start < each.frame < end) }
      }
    }
  }
}

// Nor does one fall inside the frames that a line of an EDL gives to a dissolve or a wipe.
pub proof fn pasted_dissolves_are_unbroken(project: Project, pauses: [Pause]) {
  claim if is_edl(project.sources.shots)
      and project.sources.read() returns some(episode)
      and project.arrange(episode, pauses) returns :placed(placement) {
    every line in lines_of(project.sources.shots) {
      if stated_dissolve(line, episode.master()) is some((start, end)) {
        every each in placement.breaks { not (start < each.frame < end) }
      }
    }
  }
}

// A break that's shown as pinned in a plan stays in that plan, however the rest are chosen.
pub proof fn shown_pins_hold(
  project: Project,
  episode: Episode,
  pauses: [Pause],
  plan: Size,
  frame: Int,
) {
  claim if project.is_pinned_in(plan, frame)
      and project.arrange(episode, pauses) returns :placed(placement) {
    placement.frames(plan).has(frame)
  }

  // A heavier plan has the breaks of the pin's own.
  if project.arrange(episode, pauses) returns :placed(placed) {
    prove every pin in project.pins {
      if pin.tier <= plan { placed.frames(plan).has(pin.frame) }
    } by {
      if pin.tier <= plan { plans_nest(placed, pin.tier, plan) }
    }
  }
}
