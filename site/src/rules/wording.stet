// Puts things into the editor's words: what the search found, why an export or a typed time is
// refused, and then what the dialog says of an episode's sources.
import ./cue_points { NoCuePoint }
import ./episode { Episode, ListKind, longest_hours }
import ./plan { Plan }
import ./project { Misfit, Project }
import ./reading_times { BadStart, BadTime }
import ./shots { Shots }
import ./timebase { Timebase }
import ./timecode { Rate, minutes_and_seconds }
import ./trouble { Blame, Trouble }

pub fn reason(trouble: Trouble, project: Project, episode: Episode) -> Text {
  (plans, rate, master) = (project.plans, episode.rate, episode.master())
  blame = trouble.blame(episode.dissolves, project.brief(episode))
  dissolve = if blame is :no { "" } else { " A dissolve is in the way." }
  match trouble {
    :pin_blocked(pin) => {
      place = obstacle(project, episode, pin.frame) else panic("something blocks the pin")
      "The pin at {master.timecode(pin.frame)} is {place}."
    }
    :out_of_order(plan) => {
      (lighter, heavier) = (plans[plan].name, plans[plan + 1].name)
      "{lighter} has more breaks than {heavier}, which has to include them all."
    }
    :too_many(plan) => {
      acts = acts_of(plans[plan], "at least", plans[plan].shortest_act)
      "{acts}, but the episode is only {rate.duration(episode.length)}."
    }
    :too_few(plan) => {
      acts = acts_of(plans[plan], "at most", plans[plan].longest_act)
      "{acts}, but the episode is {minutes_and_seconds(episode.length.ceil_div(rate.base))}."
    }
    :no_pause(plan, stretch) => {
      times = "from {master.timecode(stretch.start)} to {master.timecode(stretch.end)}"
      limit = "the {minutes_and_seconds(plans[plan].longest_act)} that {plans[plan].name} allows"
      "Nothing {times} can take a break, and that's longer than {limit}.{dissolve}"
    }
    :clash([plan]) =>
      "{culprits(blame)} in the way of every spacing that {plans[plan].name} allows."
    :clash(several) => {
      names = listed(several.map(plan => plans[plan].name))
      "{names} can each be spaced, but not while they share their breaks.{dissolve}"
    }
    :pins([pin]) => "No spacing works with {plans[pin.tier].name} breaking at {master.timecode(pin.frame)}.{dissolve}"
    :pins(pins) => {
      times = listed(pins.map(pin => master.timecode(pin.frame)))
      "No spacing works with breaks at {times} together.{dissolve}"
    }
  }
}

table culprits(of_dissolves: Blame) -> Str {
  :no   => "Speech and protected scenes are"
  :part => "A dissolve, along with speech or a protected scene, is"
  :all  => "A dissolve is"
}

pub table advice(trouble: Trouble) -> Str {
  :pin_blocked(_)  => "Unpin it, or drag it somewhere clear."
  :out_of_order(_) => "Give the lighter plan fewer breaks, or the heavier one more."
  :too_many(_)     => "Give it fewer breaks, or allow shorter acts."
  :too_few(_)      => "Give it more breaks, or allow longer acts."
  :no_pause(_, _)  => "Protect less of it, or allow longer acts."
  :clash(_)        => "Widen the act lengths, change the number of breaks, or protect less."
  :pins(_)         => "Let go of a pin, move it, or widen the act lengths."
}

fn acts_of(plan: Plan, bound: Str, seconds: Int) -> Text {
  total = minutes_and_seconds((plan.breaks + 1) * seconds)
  "{plan.name}'s {plan.breaks + 1} acts of {bound} {minutes_and_seconds(seconds)} come to {total}"
}

// Says what keeps a break away from a frame, if anything does.
pub fn obstacle(project: Project, episode: Episode, frame: Int) -> Text? {
  if frame <= 0 or frame >= episode.length { return "not inside the episode" }
  var things = List<Text>()
  if project.scenes.first_where(scene => scene.is_split_at(frame)) is some(scene) {
    things.push("the protected scene “{scene.label}”")
  } else if episode.lines.any(line => line.is_split_at(frame)) {
    things.push("a spoken line")
  }

  if episode.dissolves.any(dissolve => dissolve.is_split_at(frame)) { things.push("a dissolve") }
  if things.is_empty() { none } else { "inside {listed(things)}" }
}

// Says why the scenes and pins, whose timecodes are `master`'s, can't be kept as the editor asked.
pub fn misfit_reason(misfit: Misfit, master: Timebase) -> Text {
  match misfit {
    :early_scene(scene) => "That would make the scene “{scene.label}” start before the first frame."
    :early_pin(pin) =>
      "That would put the pin at {master.timecode(pin.frame)} before the first frame."
    :too_late => "That would put a scene or a pin more than a day into the episode."
  }
}

// Says why there's no file for the ad server, and which break to move.
pub fn no_cue_point_reason(fault: NoCuePoint, master: Timebase) -> Text {
  match fault {
    :hemmed_in(frame) => "The break at {master.timecode(frame)} has no cue point, since the whole "
      + "second on each side is inside speech, a dissolve or a protected scene. "
      + "Move it to a longer pause."
    :same_second(first, second) => {
      times = "{master.timecode(first)} and {master.timecode(second)}"
      "The breaks at {times} would have the same cue point. Move them further apart."
    }
  }
}

// Says why the breaks at these frames don't have the cue points that the editor would expect.
pub fn displaced_notice(frames: [Int], master: Timebase) -> Text {
  times = listed(frames.map(frame => master.timecode(frame)))
  "At {times}, the nearest second is inside speech, a dissolve or a protected scene. "
    + "So the cue point is the second on the break's other side."
}

// Says why a typed time is refused. `wanted` is what the field asks for, such as "both times".
pub fn bad_time_reason(fault: BadTime, wanted: Str, master: Timebase) -> Text {
  match fault {
    :not_a_time => "Write {wanted}, as {example_times(master)}."
    :before_start => "That's before the episode starts, at {master.timecode(0)}."
    :after_end => "That's after the episode ends."
    :backward => "A scene has to end after it starts."
  }
}

// Shows the two ways of typing a timecode, as in "12:30 or 00:12:30:00".
fn example_times(master: Timebase) -> Text {
  second = master.example(750)
  "{master.label(second)} or {master.timecode(master.first_frame_from(second))}"
}

pub const edl_help = "This is an EDL, which is always in the master's timecode."

// Says what a list can have. Its examples are times that the list would take.
pub fn list_help(kind: ListKind, timebase: Timebase) -> Text {
  [from, cut, to] =
    [80, 83, 125].map(seconds => timebase.example(seconds)) else panic("there are three")
  match kind {
    :shots => {
      timecode = timebase.timecode(timebase.first_frame_from(cut, frames: 12))
      "One time on each line, as {timecode}, {timebase.label(cut)}.5 or {cut}.5. Or paste an EDL."
    }
    :dialogue => "SRT or WebVTT subtitles, or a start, an end and the words on each line."
    :music => {
      times = "{timebase.label(from)} {timebase.label(to)}"
      "A start, an end and the cue's name on each line, as {times} Main Title."
    }
  }
}

pub fn found(count: Size, kind: ListKind) -> Text { "{counted(count, kind.noun)} found" }

pub fn found_in_edl(shots: Shots) -> Text {
  cuts = counted(shots.cuts.size, ListKind.shots.noun)
  left_out = counted(shots.left_out, "picture event")
  "{cuts} and {counted(shots.dissolves.size, "dissolve")} found, and {left_out} left out"
}

fn counted(count: Size, noun: Str) -> Text { count.with_noun(noun, "{noun}s") }

pub fn cut_short_warning(picture_end: Int, length: Int, master: Timebase) -> Text {
  "A picture event of the EDL is cut short. It runs to {master.timecode(picture_end)}, "
    + "but the episode ends at {master.timecode(length)}."
}

pub const length_advice =
  "Give the episode's length, as 44:00. It can be from a second to {longest_hours} hours."

pub fn start_advice(fault: BadStart, rate: Rate) -> Text {
  match fault {
    :not_a_timecode => "The start isn't a timecode at {rate.label}. Write it as 01:00:00:00."
    :mid_second => "The start has to be on a whole second, with 00 for its frames."
    :skipped => "The episode can't start there, since drop-frame skips that label."
    :past_midnight => "From that start, the episode wouldn't end before 24:00:00:00."
  }
}

pub fn mending_advice(kind: ListKind) -> Text { "Mend the marked lines under {kind.title}." }

// Joins words as in "a, b and c".
pub fn listed(words: [Text]) -> Text {
  if words.size < 2 { return words.join("") }
  "{words[..words.size - 1].join(", ")} and {words[words.size - 1]}"
}

expect listed(["a"]) == "a" and listed(["a", "b", "c"]) == "a, b and c"
