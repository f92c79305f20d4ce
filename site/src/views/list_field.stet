// One list of the episode's dialog: its text, what its times count from, and what was found in it.
import icons { Icon }
import uploads
import extra/code_view
import ../rules/draft { PastedList }
import ../rules/edl { is_edl }
import ../rules/episode { ListKind, Origin }
import ../rules/pasted { with_words_accepted }
import ../rules/tallies { Tally }
import ../rules/timebase { Timebase }
import ../rules/wording
import ../state/edits { refuse }

const mistakes_to_list = 3

pub view ListField(kind: ListKind, edit list: PastedList, timebase: Timebase, tally: Tally) {
  live has_edl = kind is :shots and is_edl(@list.text)
  live faults = tally.mistakes.filter(mistake => mistake.words is none)
  live doubts = tally.mistakes.filter_map(mistake => (mistake.line, try mistake.words))
  live marks =
    tally.mistakes.map(mistake => code_view.Mark { line: mistake.line, start: 0, end: 200 })

  fn accept_words() {
    @list.text = with_words_accepted(@list.text, timebase)
    Window.focus("list")  // The button is about to go.
  }

  action read_file(files: List<File>) {
    restart if running

    if files.size > 1 {
      return refuse("A list is read from one file. Join these into one first.")
    }

    file = files.first() else return
    @list.text = await Files.read_text(file) else return refuse("That file isn't UTF-8 text.")
  }

  <uploads.DropZone class="list-field" on.files={read_file(value)}>
    <div class="list-heading">
      <p class="hint">
        {if @has_edl { wording.edl_help } else { wording.list_help(kind, timebase) }}
      </p>
      <label>
        "Times count from"
        <select
          disabled={@has_edl}
          value={if @has_edl { Origin.master } else { @list.origin }}
          on.change={@list.origin = value}
        >
          for each in Origin.all { <option value={each.name}>{each.label}</option> }
        </select>
      </label>
    </div>
    <code_view.CodeField
      id="list"
      aria-label="List of {kind.noun}s"
      value={edit @list.text}
      marks={@marks}
    />
    <div class="row">
      <span class="tally">{tally.found}</span>
      <uploads.FileButton class="small end" multiple={false} on.files={read_file(value)}>
        <Icon name={icons.file_up}/>
        "Read from a file"
      </uploads.FileButton>
    </div>
    <ul class="mistakes danger">
      for fault in @faults[..min(@faults.size, mistakes_to_list)] key fault.line {
        <li>"Line {fault.line}: {fault.message}"</li>
      }
      if @faults.size > mistakes_to_list { <li>"And {@faults.size - mistakes_to_list} more."</li> }
    </ul>
    if not @doubts.is_empty() { <Doubts doubts={@doubts} on.accept={accept_words()}/> }
  </uploads.DropZone>
}

// Every one is listed, since a single press accepts them all.
view Doubts(doubts: List<(Size, Text)>, on.accept) {
  <div class="doubts">
    <p class="hint">
      "These lines are in subtitles, but could be rows. Put a blank line before any that's a row."
    </p>
    <ul class="mistakes danger" tabindex="0" aria-label="Lines that could be rows">
      for (line, words) in doubts key line { <li>"Line {line}: " <span>{words}</span></li> }
    </ul>
    <button type="button" class="small" on.click={on.accept()}>"These are all words"</button>
  </div>
}
