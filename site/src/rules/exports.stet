// The files that hand the breaks on, for a person's spreadsheet, a player or the ad server.
import csv
import json { Json }
import ./cue_points { interrupts, lag }
import ./cues
import ./episode { Episode }
import ./placement { Placement }
import ./plan { Plan }
import ./project { Project }
import ./timebase { Timebase }
import ./timecode { Rate }

const csv_columns: List<Text> = [
  "Plan",
  "Break",
  "Episode timecode",
  "Episode seconds",
  "Viewing timecode",
  "Viewing seconds",
  "Resume timecode",
  "Resume seconds",
]

// It has the same figures as the JSON, so that the playlist's claims cover both.
pub fn as_csv(project: Project, placement: Placement) -> Text {
  var writer = csv.Writer.for_people(',')
  writer.write_row(csv_columns)
  for plan in playlist(project, placement).plans {
    for index, entry in plan.breaks {
      writer.write_cell(plan.name)
      writer.write_cell("{index + 1}")
      for time in [entry.episode, entry.viewing, entry.resume] {
        writer.write_cell(time.timecode)
        writer.write_cell("{time.seconds}")
      }

      writer.end_row()
    }
  }

  writer.take_text()
}

pub fn as_json(project: Project, placement: Placement) -> Text {
  claim if playlist(project, placement) returns list { json.means(result, list) }

  json.pretty(json.encode(playlist(project, placement)))
}

// A line for each plan, as in "Heavy: 150,301,450".
pub fn as_cue_points(project: Project, placement: Placement) -> Text {
  claim if succeeds {
    result.bytes
      == range_list(0, project.plans.size).flat_map(index => cue_line(project, placement, index))
  }

  var text = ""
  for index, plan in project.plans {
    invariant text.bytes
      == range_list(0, index).flat_map(done => cue_line(project, placement, done))

    seconds = cue_points.for_plan(placement, index, project.sources.rate)
    line = "{on_one_line(plan.name)}: {seconds.map(second => "{second}").join(",")}\n"
    prove seconds == cue_seconds(placement, index, project.sources.rate)
    prove line.bytes == cue_line(project, placement, index)
    text.add(line)
  }

  text
}

// This goes from the editor's project to the server, which stops only inside the episode, and never
// in a line, a dissolve or a protected scene.
pub proof fn the_server_cuts_nothing(
  project: Project,
  episode: Episode,
  placement: Placement,
  plan: Size,
) {
  require plan < project.plans.size and placement.brief == project.brief(episode)

  spec rate = episode.rate
  claim if cue_points.for_plan(placement, plan, rate) returns seconds {
    every second in seconds { second > 0 and lag(second, episode.length, rate) < 0 }
  }

  claim if cue_points.for_plan(placement, plan, rate) returns seconds {
    every second in seconds {
      not interrupts(second, episode.lines, rate)
        and not interrupts(second, episode.dissolves, rate)
    }
  }

  claim if cue_points.for_plan(placement, plan, rate) returns seconds {
    every second in seconds { not interrupts(second, project.scenes, rate) }
  }

  // An act lasts at least a second, so rounding can't take a break past either end of the episode.
  frames = placement.frames(plan)
  prove if frames.size > 0 {
    frames[0] >= rate.base and frames[frames.size - 1] <= episode.length - rate.base
  }
}

spec fn cue_line(project: Project, placement: Placement, index: Int) -> [u8] {
  seconds = cue_seconds(placement, index, project.sources.rate)
  "{on_one_line(project.plans[index].name)}: {seconds.map(second => "{second}").join(",")}\n".bytes
}

spec fn cue_seconds(placement: Placement, index: Int, rate: Rate) -> [Int] {
  placement.frames(index)
    .map(frame => cue_points.for_break(frame, placement.brief.unbreakable, rate) else -1)
}

// A name's field takes no line break, but a saved copy may have one.
fn on_one_line(name: Str) -> Text { name.replace("\r", " ").replace("\n", " ") }

type Seconds = Decimal(3)

// One moment, three ways. `seconds` is by the clock, which timecode drifts from at some rates.
// The frame and the seconds always count from zero, and so does any timecode but an episode's.
data Time is Json { frame: Int, timecode: Text, seconds: Seconds }

fn Time.new(frame: Int, timebase: Timebase) -> Time {
  require frame >= 0
  claim result.is_at(frame, timebase)

  seconds = Seconds.units(timebase.rate.milliseconds(frame))
  Time { frame, timecode: timebase.timecode(frame), seconds }
}

data BreakEntry is Json { episode: Time, viewing: Time, resume: Time }
data ActEntry is Json { first_frame: Int, last_frame: Int, viewing_frame: Int }
data PlanEntry is Json { name: Text, breaks: List<BreakEntry>, acts: List<ActEntry> }

data Playlist is Json {
  title: Text,
  frame_rate: Text,
  start_timecode: Text,
  length: Time,
  plans: List<PlanEntry>,
}

// All three ways name this frame, and the seconds are within half a millisecond of its start.
spec fn Time.is_at(self, frame: Int, timebase: Timebase) -> Bool {
  rate = timebase.rate
  @frame == frame
    and @timecode == timebase.timecode(@frame)
    and 2 * (@seconds.units * rate.base - frame * rate.period_ms).abs() <= rate.base
}

// A plan's breaks are those that were placed. Each is seen after all the ads before it.
spec fn PlanEntry.has_breaks(self, frames: [Int], ads: Int, master: Timebase) -> Bool {
  from_zero = Timebase { rate: master.rate }
  @breaks.size == frames.size and every i, entry in @breaks {
    entry.episode.is_at(frames[i], master)
      and entry.viewing.is_at(frames[i] + i * ads, from_zero)
      and entry.resume.is_at(frames[i] + (i + 1) * ads, from_zero)
  }
}

// Its acts run from the first frame to the last, and each takes up just where the one before ends.
spec fn PlanEntry.has_acts(self, frames: [Int], ads: Int, length: Int) -> Bool {
  @acts.size == frames.size + 1
    and @acts[0].first_frame == 0
    and @acts[frames.size].last_frame == length - 1
    and (every i, frame in frames { @acts[i].last_frame + 1 == frame == @acts[i + 1].first_frame })
    and every i, act in @acts { act.viewing_frame == act.first_frame + i * ads }
}

fn playlist(project: Project, placement: Placement) -> Playlist {
  spec rate_used = project.sources.rate
  claim result.frame_rate == rate_used.label
  claim result.start_timecode == project.sources.master().timecode(0)
  claim result.length.is_at(placement.brief.length, Timebase { rate: rate_used })
  claim result.plans.size == project.plans.size
  claim every index, plan in project.plans {
    (entry, ads) = (result.plans[index], plan.ad_seconds * rate_used.base)
    entry.name == plan.name
      and entry.has_breaks(placement.frames(index), ads, project.sources.master())
      and entry.has_acts(placement.frames(index), ads, placement.brief.length)
  }

  (rate, master) = (project.sources.rate, project.sources.master())
  Playlist {
    title: project.sources.title,
    frame_rate: rate.label,
    start_timecode: master.timecode(0),
    length: Time(placement.brief.length, Timebase { rate }),
    plans: List.filled_by(project.plans.size, index => {
      plan_entry(project.plans[index], index, placement, master)
    }),
  }
}

fn plan_entry(plan: Plan, index: Size, placement: Placement, master: Timebase) -> PlanEntry {
  spec frames = placement.frames(index)
  claim result.name == plan.name
  claim result.has_breaks(frames, plan.ad_seconds * master.rate.base, master)
  claim result.has_acts(frames, plan.ad_seconds * master.rate.base, placement.brief.length)

  (ads, from_zero) = (plan.ad_frames(master.rate), Timebase { rate: master.rate })
  PlanEntry {
    name: plan.name,
    breaks: cues.cues(placement, index, ads).map(cue => BreakEntry {
      episode: Time(cue.frame, master),
      viewing: Time(cue.ads_start, from_zero),
      resume: Time(cue.ads_end, from_zero),
    }),
    acts: cues.acts(placement, index, ads).map(act => ActEntry {
      first_frame: act.start,
      last_frame: act.end - 1,
      viewing_frame: act.viewing_start,
    }),
  }
}
