// One plan's breaks as a table, under a bar that shows what its viewers sit through.
import fields
import extra/data_table
import widgets/tabs
import ../rules/cues { Cue }
import ../rules/placement { Placement }
import ../rules/scale { Scale }
import ../rules/scoring
import ../state/cursor
import ../state/desk

data Row {
  number: Int,
  frame: Int,
  episode_time: Text,
  ads_start: Text,
  ads_end: Text,
  score: Int,
  also_in: Text,
}

pub Row is fields.Fields

pub view CueSheet() {
  live plans = desk.project.plans

  <section class="panel cue-sheet" aria-label="Cue sheet">
    <header>
      <h2>"Cue sheet"</h2>
      <tabs.Tabs
        id="cues"
        class="end"
        aria-label="Plan"
        items={List.filled_by(@plans.size, index => index)}
        selected={cursor.plan_index}
        on.select={cursor.watch_on(value)}
      >
        view label(index) { {@plans.get(index)?.name else ""} }
      </tabs.Tabs>
    </header>
    <tabs.Panel id="cues">
      if desk.placement is some(placement) {
        <ViewingBar/>
        <Cues placement={placement}/>
      } else {
        <p class="hint">"There are no breaks to list until the spacing is possible."</p>
      }
    </tabs.Panel>
  </section>
}

view ViewingBar() {
  live total = cursor.acts.last()?.viewing_end() else 1
  live scale = Scale { start: 0, end: @total }

  <div class="viewing-bar" aria-hidden="true">
    for i, act in cursor.acts key i {
      <div
        style.left="{@scale.left(act.viewing_start)}%"
        style.width="{@scale.width(act.end - act.start)}%"
      ></div>
    }
  </div>
  <p class="hint totals">
    "{desk.rate.duration(desk.episode.length)} of episode and "
    "{desk.rate.duration(@total - desk.episode.length)} of ads take "
    "{desk.rate.duration(@total)} to watch on {cursor.plan.name}."
  </p>
}

view Cues(placement: Placement) {
  live columns = [
    data_table.column("number", "Break"),
    data_table.column("episode_time", "Episode time", sortable: false),
    data_table.column("ads_start", "Viewing time", sortable: false),
    data_table.column("ads_end", "Resumes at", sortable: false),
    data_table.column("score", "Score"),
    data_table.column("also_in", "Also in", sortable: false),
  ]
  live rows =
    cues.cues(placement, cursor.plan_index, cursor.ad_frames).map(cue => row_for(cue, placement))
  live table = data_table.table(@rows, row => "{row.number}", @columns)

  <data_table.Table table={@table} label="Breaks on {cursor.plan.name}" class="in-pane">
    view cell(row, field) {
      if field == "episode_time" {
        <button
          class="link row-link"
          aria-current={if row.frame == cursor.frame { "true" } else { none }}
          on.click={cursor.go_to(row.frame)}
        >
          {row.episode_time}
        </button>
      } else {
        {@table.cell_text(row, field)}
      }
    }
  </data_table.Table>
}

fn row_for(cue: Cue, placement: Placement) -> Row {
  var others = List<Text>()
  for index, plan in desk.project.plans {
    if index != cursor.plan_index and placement.frames(index).has(cue.frame) {
      others.push(plan.name)
    }
  }

  Row {
    number: cue.number,
    frame: cue.frame,
    episode_time: desk.master.timecode(cue.frame),
    ads_start: desk.rate.timecode(cue.ads_start),
    ads_end: desk.rate.timecode(cue.ads_end),
    score: scoring.score(desk.episode, cue.frame).total(),
    also_in: if others.is_empty() { "–" } else { others.join(", ") },
  }
}
