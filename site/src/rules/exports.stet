// The files that hand the breaks on, for a person's spreadsheet or for a player.
import csv
import json { Json }
import ./cues
import ./placement { Placement }
import ./project { Project }
import ./timecode { Rate }

const csv_columns: List<Text> = [
  "Plan",
  "Break",
  "Episode timecode",
  "Episode seconds",
  "Viewing timecode",
  "Viewing seconds",
  "Resume timecode",
  "Resume seconds",
]

pub fn as_csv(project: Project, placement: Placement) -> Text {
  rate = project.sources.rate
  var writer = csv.Writer.for_people(',')
  writer.write_row(csv_columns)
  for index, plan in project.plans {
    for cue in cues.cues(placement, index, rate.frames_in(plan.ad_seconds)) {
      writer.write_cell(plan.name)
      writer.write_cell("{cue.number}")
      for frame in [cue.frame, cue.ads_start, cue.ads_end] {
        writer.write_cell(rate.timecode(frame))
        writer.write_cell("{Time(frame, rate).seconds}")
      }

      writer.end_row()
    }
  }

  writer.take_text()
}

type Seconds = Decimal(3)

// One moment, three ways. `seconds` is by the clock, which timecode drifts from at some rates.
data Time is Json { frame: Int, timecode: Text, seconds: Seconds }

fn Time.new(frame: Int, rate: Rate) -> Time {
  Time { frame, timecode: rate.timecode(frame), seconds: Seconds.units(rate.milliseconds(frame)) }
}

data BreakEntry is Json { episode: Time, viewing: Time, resume: Time }
data ActEntry is Json { first_frame: Int, last_frame: Int, viewing_frame: Int }
data PlanEntry is Json { name: Text, breaks: List<BreakEntry>, acts: List<ActEntry> }
data Playlist is Json { title: Text, frame_rate: Text, length: Time, plans: List<PlanEntry> }

pub fn as_json(project: Project, placement: Placement) -> Text {
  rate = project.sources.rate
  json.pretty(json.encode(Playlist {
    title: project.sources.title,
    frame_rate: rate.label,
    length: Time(placement.brief.length, rate),
    plans: List.filled_by(project.plans.size, index => plan_entry(project, placement, index)),
  }))
}

fn plan_entry(project: Project, placement: Placement, index: Size) -> PlanEntry {
  (plan, rate) = (project.plans[index], project.sources.rate)
  ads = rate.frames_in(plan.ad_seconds)
  PlanEntry {
    name: plan.name,
    breaks: cues.cues(placement, index, ads).map(cue => BreakEntry {
      episode: Time(cue.frame, rate),
      viewing: Time(cue.ads_start, rate),
      resume: Time(cue.ads_end, rate),
    }),
    acts: cues.acts(placement, index, ads).map(act => ActEntry {
      first_frame: act.start,
      last_frame: act.end - 1,
      viewing_frame: act.viewing_start,
    }),
  }
}
