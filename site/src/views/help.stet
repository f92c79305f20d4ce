import widgets/dialog
import widgets/shortcuts
import ./commands

pub view Help(on.close) {
  <dialog.Dialog class="help" aria-labelledby="help-title" on.close={on.close()}>
    <h2 id="help-title">"How it works"</h2>
    <ol>
      <li>
        "Paste an episode's shot changes, dialogue and music, and protect the scenes that matter. "
        "The shots can be the master's EDL, and then no break falls inside a dissolve."
      </li>
      <li>
        "Each pause is scored, and each plan gets good ones that keep its acts within their limits."
      </li>
      <li>
        "Drag a break along the timeline, or by frames in the close-up. "
        "Hold Alt to stop it snapping. The other breaks stay put unless the spacing moves them, "
        "and a pinned one never moves by itself."
      </li>
      <li>
        "Export the breaks. Episode time leaves the ads out, and viewing time counts them. "
        "Cue points are for the ad server, and give each break its nearest whole second, "
        "or the one on its other side if that would cut into speech, a dissolve or a protected scene."
      </li>
    </ol>
    <shortcuts.Sheet commands={commands.all_shortcuts}/>
    <footer><button on.click={on.close()}>"Close"</button></footer>
  </dialog.Dialog>
}
