// The dialog in which an episode's lists are pasted. Nothing changes until every line can be read.
import icons { Icon }
import router
import widgets/dialog
import widgets/tabs
import ../rules/draft { Draft }
import ../rules/episode { ListKind, Sources }
import ../rules/project { Keep }
import ../rules/tallies { Tallies, obstacle_to_saving }
import ../rules/timecode { Rate }
import ../state/desk
import ../state/saving { Subject }
import ./keep_question { KeepQuestion }
import ./list_field { ListField }

const discard_question = "Discard what you've entered?"
const replace_question = "Another tab has changed this episode's lists since you opened them."

var opened: Subject? = none

pub fn open(subject: Subject) { @opened = subject }

pub view SourcesDialog() {
  if @opened is some(subject) { <Form subject={subject} on.close={@opened = none}/> }
}

view Form(subject: Subject, on.close) {
  live target = subject.project()
  var original = @target.sources
  var draft = Draft(@original)
  live entered = @draft.sources()

  // This is apart so that typing the title doesn't read the lists again.
  live untitled = Sources { ..@entered, title: "" }
  live tallies = Tallies(@untitled)
  live obstacle = obstacle_to_saving(@untitled, @tallies)

  // The lists that the editor has seen, or has agreed to replace.
  var replaceable = @original
  var is_asking_what_to_keep = false

  // `keep` is none until the editor has been asked.
  action save(keep: Keep?) {
    skip if running

    @is_asking_what_to_keep = false
    if @obstacle is not none { return }
    if subject is :this_episode and desk.project.sources != @replaceable {
      if not await is_sure(replace_question, "Replace them") { return }
      @replaceable = desk.project.sources
    }

    if keep is none and @target.is_moved_by(@entered.master()) {
      @is_asking_what_to_keep = true
    } else if saving.save(subject, @entered, keep else :clock_times) {
      await on.close()
    }
  }

  action leave() {
    skip if running

    if @entered == @original or await is_sure(discard_question, "Discard") { await on.close() }
  }

  task guard_draft {
    run while @entered != @original

    await router.ask_before_leaving(discard_question)
  }

  <dialog.AlertDialog class="sources" aria-labelledby="sources-title" on.close={leave()}>
    <h2 id="sources-title">
      if subject is :new_episode { "Paste a new episode" } else { "Edit the episode's lists" }
    </h2>
    <Basics draft={edit @draft}/>
    if @tallies.warning is some(warning) { <p class="alert warning" role="status">{warning}</p> }
    <Lists draft={edit @draft} tallies={@tallies}/>
    <Footer subject={subject} obstacle={@obstacle} on.cancel={leave()} on.save={save(none)}/>
  </dialog.AlertDialog>
  if @is_asking_what_to_keep {
    <KeepQuestion
      from={@target.sources.master()}
      to={@entered.master()}
      on.answer={save(value)}
      on.close={@is_asking_what_to_keep = false}
    />
  }
}

// Asks before some work is lost.
fn is_sure(question: Str, accept: Str) -> Bool {
  await dialog.confirm(question, accept: accept, decline: "Keep editing", is_destructive: true)
}

view Basics(edit draft: Draft) {
  <div class="basics">
    <label>"Title" <input value={edit @draft.title}/></label>
    <label>
      "Frame rate"
      <select value={edit @draft.rate}>
        for rate in Rate.all { <option value={rate.name}>{rate.label}</option> }
      </select>
    </label>
    <label>"Length" <input placeholder="Such as 44:00" value={edit @draft.length}/></label>
    <label>
      "Starts at" <input placeholder={@draft.rate.timecode(0)} value={edit @draft.start}/>
    </label>
  </div>
}

view Lists(edit draft: Draft, tallies: Tallies) {
  var kind = ListKind.shots

  <tabs.Tabs
    id="lists"
    aria-label="Lists"
    items={ListKind.all}
    selected={@kind}
    on.select={@kind = value}
  >
    view label(each) {
      {each.title}
      if tallies.of(each).is_wrong() { <Icon class="danger" name={icons.circle_alert}/> }
    }
  </tabs.Tabs>
  <tabs.Panel id="lists">
    <ListField
      key={@kind}
      kind={@kind}
      list={edit @draft.lists[@kind]}
      timebase={@draft.sources().timebase(@draft.lists[@kind].origin)}
      tally={tallies.of(@kind)}
    />
  </tabs.Panel>
}

view Footer(subject: Subject, obstacle: Text?, on.cancel, on.save) {
  <footer>
    <p class="hint" role="status">
      if obstacle is some(words) {
        {words}
      } else if subject is :new_episode {
        "This takes the place of {desk.project.sources.title}, and keeps its plans."
      } else if subject is :unmended(_) {
        "This takes the place of {desk.project.sources.title}."
      }
    </p>
    <button type="button" on.click={on.cancel()}>"Cancel"</button>
    <button type="button" class="primary" disabled={obstacle is not none} on.click={on.save()}>
      "Place the breaks"
    </button>
  </footer>
}
