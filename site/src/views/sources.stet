// The dialog in which an episode's lists are pasted. Nothing changes until every line can be read.
import icons { Icon }
import router
import widgets/dialog
import widgets/tabs
import ../rules/draft { Draft }
import ../rules/episode { ListKind, Sources }
import ../rules/project { Keep, Project }
import ../rules/tallies { Tallies, obstacle_to_saving }
import ../rules/timecode { Rate }
import ../rules/wording
import ../state/cursor
import ../state/desk
import ../state/edits { refuse }
import ./list_field { ListField }
import ./rate_question { RateQuestion }

const discard_question = "Discard what you've entered?"

// A new episode keeps the plans, but not the last one's scenes or pins. An unmended project is a
// saved one that can't be opened until its lists have been put right.
pub type Subject = new_episode | this_episode | unmended(Project)

var opened: Subject? = none

pub fn open(subject: Subject) { @opened = subject }

pub view SourcesDialog() {
  if @opened is some(subject) { <Form subject={subject} on.close={@opened = none}/> }
}

view Form(subject: Subject, on.close) {
  live is_new = subject is :new_episode
  var original = match subject {
    :new_episode => desk.project.sources.for_next_episode()
    :this_episode => desk.project.sources
    :unmended(project) => project.sources
  }

  // The lists that the editor has seen, or has agreed to replace.
  var replaceable = @original
  var draft = Draft(@original)
  live entered = @draft.sources()
  var is_asking_what_to_keep = false
  live tallies = Tallies(@entered)
  live obstacle = obstacle_to_saving(@entered, @tallies)

  // The project whose scenes, pins and plans the draft goes into.
  live target = match subject {
    :new_episode =>
      Project { sources: @original, plans: desk.project.plans }.replacing(desk.project)
    :this_episode => desk.project
    :unmended(project) => project.replacing(desk.project)
  }

  // `keep` is none until the editor has been asked.
  action save(keep: Keep?) {
    skip if running

    @is_asking_what_to_keep = false
    if @obstacle is not none { return }
    if subject is :this_episode and desk.project.sources != @replaceable {
      is_sure = await dialog.confirm(
        "Another tab has changed this episode's lists since you opened them.",
        accept: "Replace them",
        decline: "Keep editing",
        is_destructive: true,
      )
      if not is_sure { return }
      @replaceable = desk.project.sources
    }

    if keep is none and @target.is_moved_by(@entered.master()) {
      @is_asking_what_to_keep = true
      return
    }

    sources = Sources {
      ..@entered,
      title: if @entered.title.is_blank() { "Untitled episode" } else { @entered.title.trim() },
    }

    changed = @target.with_sources(sources, keep else :clock_times) catch misfit {
      return refuse(wording.misfit_reason(misfit, @target.sources.master()))
    }

    if subject is :unmended(project) and project == desk.unmended {
      desk.replace_unmended(changed)
    } else {
      desk.commit(changed)
    }

    if subject is not :this_episode { cursor.go_to_first_break() }
    await on.close()
  }

  task guard_draft {
    run while @entered != @original

    await router.ask_before_leaving(discard_question)
  }

  action leave() {
    skip if running

    is_sure = @entered == @original
      or await dialog.confirm(
        discard_question,
        accept: "Discard",
        decline: "Keep editing",
        is_destructive: true,
      )
    if is_sure { await on.close() }
  }

  <dialog.AlertDialog class="sources" aria-labelledby="sources-title" on.close={leave()}>
    <h2 id="sources-title">
      if @is_new { "Paste a new episode" } else { "Edit the episode's lists" }
    </h2>
    <Basics draft={edit @draft}/>
    if @tallies.warning is some(warning) { <p class="alert warning" role="status">{warning}</p> }
    <Lists draft={edit @draft} tallies={@tallies}/>
    <footer>
      <p class="hint" role="status">
        if @obstacle is some(obstacle) {
          {obstacle}
        } else if @is_new {
          "This takes the place of {desk.project.sources.title}, and keeps its plans."
        } else if subject is :unmended(_) {
          "This takes the place of {desk.project.sources.title}."
        }
      </p>
      <button type="button" on.click={leave()}>"Cancel"</button>
      <button type="button" class="primary" disabled={@obstacle is not none} on.click={save(none)}>
        "Place the breaks"
      </button>
    </footer>
  </dialog.AlertDialog>
  if @is_asking_what_to_keep {
    <RateQuestion
      from={@target.sources.master()}
      to={@entered.master()}
      on.answer={save(value)}
      on.close={@is_asking_what_to_keep = false}
    />
  }
}

view Basics(edit draft: Draft) {
  <div class="basics">
    <label>"Title" <input value={edit @draft.title}/></label>
    <label>
      "Frame rate"
      <select value={edit @draft.rate}>
        for rate in Rate.all { <option value={rate.name}>{rate.label}</option> }
      </select>
    </label>
    <label>"Length" <input placeholder="Such as 44:00" value={edit @draft.length}/></label>
    <label>
      "Starts at" <input placeholder={@draft.rate.timecode(0)} value={edit @draft.start}/>
    </label>
  </div>
}

view Lists(edit draft: Draft, tallies: Tallies) {
  var kind = ListKind.shots

  <tabs.Tabs
    id="lists"
    aria-label="Lists"
    items={ListKind.all}
    selected={@kind}
    on.select={@kind = value}
  >
    view label(each) {
      {each.title}
      if tallies.of(each).is_wrong() { <Icon class="danger" name={icons.circle_alert}/> }
    }
  </tabs.Tabs>
  <tabs.Panel id="lists">
    <ListField
      key={@kind}
      kind={@kind}
      list={edit @draft.lists[@kind]}
      timebase={@draft.sources().timebase(@draft.lists[@kind].origin)}
      tally={tallies.of(@kind)}
    />
  </tabs.Panel>
}
