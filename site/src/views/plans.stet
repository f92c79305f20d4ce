import icons { Icon }
import ../rules/plan {
  AdSeconds, BreakCount, Plan, longest_ad_seconds, most_breaks, most_plans, read_act,
}
import ../rules/timecode { minutes_and_seconds }
import ../state/desk
import ../state/edits { refuse }
import ./controls { Field, IconButton }

pub view Plans() {
  live plans = desk.project.plans

  <section class="panel" aria-label="Plans" tabindex="-1">
    <header>
      <h2>"Plans"</h2>
      <button
        class="ghost small end"
        disabled={@plans.size == most_plans}
        on.click={desk.commit(desk.project.with_heavier_plan())}
      >
        <Icon name={icons.plus}/>
        "Add a heavier plan"
      </button>
    </header>
    <p class="hint">
      "Each plan has all the breaks of the one above. An act is a stretch of the episode between ads."
    </p>
    for index, plan in @plans key index { <PlanEntry index={index} plan={plan}/> }
  </section>
}

view PlanEntry(index: Size, plan: Plan) {
  fn save(changed: Plan) { desk.commit(desk.project.with_plan(index, changed)) }

  fn rename(text: Str) {
    if text.is_blank() { return refuse("A plan needs a name.") }
    if desk.project.plans.any(other => other.name == text.trim() and other != plan) {
      return refuse("Another plan has that name.")
    }

    save(Plan { ..plan, name: text.trim() })
  }

  fn set_breaks(text: Str) {
    breaks = BreakCount.of(text.trim().to_int() else 0)
      else return refuse("A plan has from 1 to {most_breaks} breaks.")
    save(Plan { ..plan, breaks })
  }

  fn set_ads(text: Str) {
    ad_seconds = AdSeconds.of(text.trim().to_int() else 0)
      else return refuse("A break lasts from 1 to {longest_ad_seconds} seconds.")
    save(Plan { ..plan, ad_seconds })
  }

  <div class="entry" role="group" aria-label={plan.name}>
    <header>
      <input
        class="name"
        aria-label="Name of {plan.name}"
        value={plan.name}
        on.change={rename(value)}
      />
      <span class="hint">"{minutes_and_seconds(plan.breaks * plan.ad_seconds)} of ads"</span>
      <IconButton
        label="Remove {plan.name}"
        icon={icons.trash_2}
        disabled={desk.project.plans.size == 1}
        on.click={desk.commit(desk.project.without_plan(index))}
      />
    </header>
    <Field
      label="Breaks"
      of={plan.name}
      inputmode="numeric"
      text="{plan.breaks}"
      on.enter={set_breaks(value)}
    />
    <Field
      label="Ad seconds"
      of={plan.name}
      inputmode="numeric"
      text="{plan.ad_seconds}"
      on.enter={set_ads(value)}
    />
    <ActField
      label="Shortest act"
      of={plan.name}
      seconds={plan.shortest_act}
      on.enter={save(Plan { ..plan, shortest_act: value })}
    />
    <ActField
      label="Longest act"
      of={plan.name}
      seconds={plan.longest_act}
      on.enter={save(Plan { ..plan, longest_act: value })}
    />
  </div>
}

view ActField(label: Str, of: Str, seconds: Int, on.enter: Int) {
  fn read_entry(text: Str) {
    on.enter(
      read_act(text) else return refuse("Write an act's length in minutes and seconds, as 7:30.")
    )
  }

  <Field label={label} of={of} text={minutes_and_seconds(seconds)} on.enter={read_entry(value)}/>
}
