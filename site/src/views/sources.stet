// The dialog in which an episode's lists are pasted. Nothing changes until every line can be read.
import icons { Icon }
import router
import uploads
import extra/code_view
import widgets/dialog
import widgets/tabs
import ../rules/edl { is_edl }
import ../rules/episode { ListKind, Origin, Sources }
import ../rules/pasted { with_words_accepted }
import ../rules/project { Keep, Project }
import ../rules/tallies { Tallies, Tally, obstacle_to_saving }
import ../rules/timebase { Timebase }
import ../rules/timecode { Rate }
import ../rules/wording
import ../state/cursor
import ../state/desk
import ../state/edits { refuse }
import ./rate_question { RateQuestion }

const mistakes_to_list = 3
const discard_question = "Discard what you've entered?"

// A new episode keeps the plans, but not the last one's scenes or pins. An unmended project is a
// saved one that can't be opened until its lists have been put right.
pub type Subject = new_episode | this_episode | unmended(Project)

var opened: Subject? = none

pub fn open(subject: Subject) { @opened = subject }

pub view SourcesDialog() {
  if @opened is some(subject) { <Form subject={subject} on.close={@opened = none}/> }
}

view Form(subject: Subject, on.close) {
  live is_new = subject is :new_episode
  var original = match subject {
    :new_episode => desk.project.sources.for_next_episode()
    :this_episode => desk.project.sources
    :unmended(project) => project.sources
  }

  // The lists that the editor has seen, or has agreed to replace.
  var replaceable = @original
  var draft = @original
  var is_asking_what_to_keep = false
  var kind = ListKind.shots
  live tallies = Tallies(@draft)
  live obstacle = obstacle_to_saving(@draft, @tallies)

  // The project whose scenes, pins and plans the draft goes into.
  live target = match subject {
    :new_episode =>
      Project { sources: @original, plans: desk.project.plans }.replacing(desk.project)
    :this_episode => desk.project
    :unmended(project) => project.replacing(desk.project)
  }

  // `keep` is none until the editor has been asked.
  action save(keep: Keep?) {
    skip if running

    @is_asking_what_to_keep = false
    if @obstacle is not none { return }
    if subject is :this_episode and desk.project.sources != @replaceable {
      is_sure = await dialog.confirm(
        "Another tab has changed this episode's lists since you opened them.",
        accept: "Replace them",
        decline: "Keep editing",
        is_destructive: true,
      )
      if not is_sure { return }
      @replaceable = desk.project.sources
    }

    if keep is none and @target.is_moved_by(@draft.master()) {
      @is_asking_what_to_keep = true
      return
    }

    sources = Sources {
      ..@draft,
      title: if @draft.title.is_blank() { "Untitled episode" } else { @draft.title.trim() },
    }

    changed = @target.with_sources(sources, keep else :clock_times) catch misfit {
      return refuse(wording.misfit_reason(misfit, @target.sources.master()))
    }

    if subject is :unmended(project) and project == desk.unmended {
      desk.replace_unmended(changed)
    } else {
      desk.commit(changed)
    }

    if subject is not :this_episode { cursor.go_to_first_break() }
    await on.close()
  }

  task guard_draft {
    run while @draft != @original

    await router.ask_before_leaving(discard_question)
  }

  action leave() {
    skip if running

    is_sure = @draft == @original
      or await dialog.confirm(
        discard_question,
        accept: "Discard",
        decline: "Keep editing",
        is_destructive: true,
      )
    if is_sure { await on.close() }
  }

  <dialog.AlertDialog class="sources" aria-labelledby="sources-title" on.close={leave()}>
    <h2 id="sources-title">
      if @is_new { "Paste a new episode" } else { "Edit the episode's lists" }
    </h2>
    <Basics draft={edit @draft}/>
    if @tallies.warning is some(warning) { <p class="alert warning" role="status">{warning}</p> }
    <tabs.Tabs
      id="lists"
      aria-label="Lists"
      items={ListKind.all}
      selected={@kind}
      on.select={@kind = value}
    >
      view label(each) {
        {each.title}
        if @tallies.of(each).is_wrong() {
          <Icon class="danger" name={icons.circle_alert}/>
        }
      }
    </tabs.Tabs>
    <tabs.Panel id="lists">
      match @kind {
        :shots => <ListField
          kind={:shots}
          text={edit @draft.shots}
          origin={edit @draft.origins.shots}
          timebase={@draft.timebase(@draft.origins.shots)}
          tally={@tallies.shots}
        />
        :dialogue => <ListField
          kind={:dialogue}
          text={edit @draft.dialogue}
          origin={edit @draft.origins.dialogue}
          timebase={@draft.timebase(@draft.origins.dialogue)}
          tally={@tallies.dialogue}
        />
        :music => <ListField
          kind={:music}
          text={edit @draft.music}
          origin={edit @draft.origins.music}
          timebase={@draft.timebase(@draft.origins.music)}
          tally={@tallies.music}
        />
      }
    </tabs.Panel>
    <footer>
      <p class="hint" role="status">
        if @obstacle is some(obstacle) {
          {obstacle}
        } else if @is_new {
          "This takes the place of {desk.project.sources.title}, and keeps its plans."
        } else if subject is :unmended(_) {
          "This takes the place of {desk.project.sources.title}."
        }
      </p>
      <button type="button" on.click={leave()}>"Cancel"</button>
      <button type="button" class="primary" disabled={@obstacle is not none} on.click={save(none)}>
        "Place the breaks"
      </button>
    </footer>
  </dialog.AlertDialog>
  if @is_asking_what_to_keep {
    <RateQuestion
      from={@target.sources.master()}
      to={@draft.master()}
      on.answer={save(value)}
      on.close={@is_asking_what_to_keep = false}
    />
  }
}

view Basics(edit draft: Sources) {
  <div class="basics">
    <label>"Title" <input value={edit @draft.title}/></label>
    <label>
      "Frame rate"
      <select value={edit @draft.rate}>
        for rate in Rate.all { <option value={rate.name}>{rate.label}</option> }
      </select>
    </label>
    <label>"Length" <input placeholder="Such as 44:00" value={edit @draft.length}/></label>
    <label>
      "Starts at" <input placeholder={@draft.rate.timecode(0)} value={edit @draft.start}/>
    </label>
  </div>
}

view ListField(
  kind: ListKind,
  edit text: Text,
  edit origin: Origin,
  timebase: Timebase,
  tally: Tally,
) {
  live has_edl = kind is :shots and is_edl(@text)
  live faults = tally.mistakes.filter(mistake => mistake.words is none)
  live doubts = tally.mistakes.filter_map(mistake => (mistake.line, try mistake.words))
  live marks =
    tally.mistakes.map(mistake => code_view.Mark { line: mistake.line, start: 0, end: 200 })

  fn accept_words() {
    @text = with_words_accepted(@text, timebase)
    Window.focus("list")  // The button is about to go.
  }

  action read_file(files: List<File>) {
    restart if running

    if files.size > 1 {
      return refuse("A list is read from one file. Join these into one first.")
    }

    file = files.first() else return
    @text = await Files.read_text(file) else return refuse("That file isn't UTF-8 text.")
  }

  <uploads.DropZone class="list-field" on.files={read_file(value)}>
    <div class="list-heading">
      <p class="hint">
        {if @has_edl { wording.edl_help } else { wording.list_help(kind, timebase) }}
      </p>
      <label>
        "Times count from"
        <select
          disabled={@has_edl}
          value={if @has_edl { Origin.master } else { @origin }}
          on.change={@origin = value}
        >
          for each in Origin.all { <option value={each.name}>{each.label}</option> }
        </select>
      </label>
    </div>
    <code_view.CodeField
      id="list"
      aria-label="List of {kind.noun}s"
      value={edit @text}
      marks={@marks}
    />
    <div class="row">
      <span class="tally">{tally.found}</span>
      <uploads.FileButton class="small end" multiple={false} on.files={read_file(value)}>
        <Icon name={icons.file_up}/>
        "Read from a file"
      </uploads.FileButton>
    </div>
    <ul class="mistakes danger">
      for fault in @faults[..min(@faults.size, mistakes_to_list)] key fault.line {
        <li>"Line {fault.line}: {fault.message}"</li>
      }
      if @faults.size > mistakes_to_list { <li>"And {@faults.size - mistakes_to_list} more."</li> }
    </ul>
    if not @doubts.is_empty() { <Doubts doubts={@doubts} on.accept={accept_words()}/> }
  </uploads.DropZone>
}

// Every one is listed, since a single press accepts them all.
view Doubts(doubts: List<(Size, Text)>, on.accept) {
  <div class="doubts">
    <p class="hint">
      "These lines are in subtitles, but could be rows. Put a blank line before any that's a row."
    </p>
    <ul class="mistakes danger" tabindex="0" aria-label="Lines that could be rows">
      for (line, words) in doubts key line { <li>"Line {line}: " <span>{words}</span></li> }
    </ul>
    <button type="button" class="small" on.click={on.accept()}>"These are all words"</button>
  </div>
}
