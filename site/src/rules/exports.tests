import ./episode { Sources }
import ./placement { Break }
import ./plan { AdSeconds }
import ./slow_clock { first_frame_of, per_second, seconds_beside, seconds_of, timecode_of }
import ./small_briefs { Tier }
import ./timecode { Rate }

// A plan of any spacing, so that the breaks stay wherever a test puts them.
fn loose(name: Str, breaks: Size, ad_seconds: AdSeconds) -> Plan {
  Plan { name, breaks, ad_seconds, shortest_act: 1, longest_act: 86_400 }
}

fn placed(project: Project) -> Placement {
  episode = project.sources.read() else panic("it can be read")
  Placement.checked(project.brief(episode), project.breaks) else panic("they keep the rules")
}

// Each row's cells, with a bar between them.
fn csv_rows(project: Project) -> List<Text> {
  rows = csv.rows(as_csv(project, placed(project)), ',') catch _ { panic("it's CSV") }
  rows.map(cells => cells.join("|"))
}

fn drop_frame_example(name: Str) -> Project {
  Project {
    sources: Sources { title: "Pilot", rate: :ntsc_drop, length: "00:10:00;00" },
    plans: [loose(name, 1, 30)],
    breaks: [Break { frame: 1799, tier: 0 }],
  }
}

test "a drop-frame playlist, worked out by hand" {
  project = drop_frame_example("Free")
  expect as_json(project, placed(project)) == json.pretty(
    `{"title":"Pilot","frame_rate":"29.97 fps, drop-frame","start_timecode":"00:00:00;00",`
      + `"length":{"frame":17982,"timecode":"00:10:00;00","seconds":599.999},`
      + `"plans":[{"name":"Free","breaks":[{`
      + `"episode":{"frame":1799,"timecode":"00:00:59;29","seconds":60.027},`
      + `"viewing":{"frame":1799,"timecode":"00:00:59;29","seconds":60.027},`
      + `"resume":{"frame":2699,"timecode":"00:01:30;01","seconds":90.057}}],`
      + `"acts":[{"first_frame":0,"last_frame":1798,"viewing_frame":0},`
      + `{"first_frame":1799,"last_frame":17981,"viewing_frame":2699}]}]}`
  )
}

test "the CSV's columns are named in the order that they're filled" {
  expect csv_rows(drop_frame_example("Free")) == [
    "Plan|Break|Episode timecode|Episode seconds|Viewing timecode|Viewing seconds|Resume timecode|Resume seconds",
    "Free|1|00:00:59;29|60.027|00:00:59;29|60.027|00:01:30;01|90.057",
  ]
}

test "a plan's name can't shift the CSV's columns, or run as a formula" {
  project = drop_frame_example(each("Free, \"with\" ads", "=1+1"))
  row = csv.rows(as_csv(project, placed(project)), ',')[1]
  expect row.size == 8 and row[0].ends_with(project.plans[0].name) and not row[0].starts_with("=")
}

test "a plan's name can't add a line to the cue points" {
  project = drop_frame_example(each("Free\nHD", "Free\rHD"))
  expect as_cue_points(project, placed(project)) == "Free HD: 60\n"
}

type Start = Int where 0 <= it < 20 * 3600
type ActFrames = Int where 30 <= it <= 26_000
type Acts = List<(ActFrames, Tier)> where it.size <= 11

// Four plans, with up to twelve breaks in nearly four hours. The first break is in every plan.
fn drawn(rate: Rate, start: Text, first: ActFrames, acts: Acts, ads: [AdSeconds; 4]) -> Project {
  var breaks: List<Break> = [Break { frame: first, tier: 0 }]
  for (size, tier) in acts {
    breaks.push(Break { frame: breaks[breaks.size - 1].frame + size, tier })
  }

  Project {
    sources: Sources {
      rate,
      start,
      length: timecode_of(breaks[breaks.size - 1].frame + first, rate),
    },
    plans: List.filled_by(4, i => loose("Plan {i}", breaks.count(each => each.tier <= i), ads[i])),
    breaks,
  }
}

test "both exports agree with watching each plan through, at every rate and start" (
  start: Start,
  first: ActFrames,
  acts: Acts,
  ads: [AdSeconds; 4],
) {
  rate = Rate.all[each(0..Rate.all.size)]
  is_skipped = rate is :ntsc_drop and start % 60 == 0 and start % 600 != 0
  offset = first_frame_of(if is_skipped { start + 1 } else { start }, rate)
  project = drawn(rate, timecode_of(offset, rate), first, acts, ads)
  length = project.breaks[acts.size].frame + first
  var rows = List<Text>(), plans = List<Text>()
  for index, plan in project.plans {
    var breaks = List<Text>(), played = List<Text>(), next_frame = 0, watched = 0
    for each in project.breaks.filter(each => each.tier <= index) {
      played.push(act_json(next_frame, each.frame - 1, watched))
      ads_start = watched + each.frame - next_frame
      (next_frame, watched) = (each.frame, ads_start + plan.ad_seconds * per_second(rate))
      times = [(each.frame, offset), (ads_start, 0), (watched, 0)]
      cells =
        times.map(((frame, from)) => "{timecode_of(from + frame, rate)}|{seconds_of(frame, rate)}")
      rows.push("{plan.name}|{breaks.size + 1}|{cells.join("|")}")
      breaks.push(
        object("episode viewing resume", times.map(((frame, from)) => time_json(frame, from, rate)))
      )
    }

    played.push(act_json(next_frame, length - 1, watched))
    plans.push(object("name breaks acts", [json.quote(plan.name), array(breaks), array(played)]))
  }

  expect csv_rows(project)[1..] == rows
  fields = [
    json.quote(""),
    json.quote(rate.label),
    json.quote(timecode_of(offset, rate)),
    time_json(length, 0, rate),
    array(plans),
  ]
  expect as_json(project, placed(project))
    == json.pretty(object("title frame_rate start_timecode length plans", fields))
}

test "each plan's cue points are its breaks' nearest seconds, at every rate and start" (
  first: ActFrames,
  acts: Acts,
  ads: [AdSeconds; 4],
) {
  rate = Rate.all[each(0..Rate.all.size)]
  project = drawn(rate, each("", "00:59:30:00", "10:00:00:00"), first, acts, ads)
  var lines = ""
  for index in 0..4 {
    breaks = project.breaks.filter(each => each.tier <= index)
    seconds = breaks.map(each => "{seconds_beside(each.frame, rate)[0]}")
    lines.add("Plan {index}: {seconds.join(",")}\n")
  }

  expect as_cue_points(project, placed(project)) == lines
}

fn time_json(frame: Int, offset: Int, rate: Rate) -> Text {
  timecode = json.quote(timecode_of(offset + frame, rate))
  object("frame timecode seconds", ["{frame}", timecode, seconds_of(frame, rate)])
}

fn act_json(first: Int, last: Int, viewing: Int) -> Text {
  object("first_frame last_frame viewing_frame", ["{first}", "{last}", "{viewing}"])
}

fn object(names: Str, values: [Text]) -> Text {
  keys = names.words().list()
  "\{{List.filled_by(keys.size, i => "{json.quote(keys[i])}:{values[i]}").join(",")}}"
}

fn array(items: [Text]) -> Text { "[{items.join(",")}]" }
