// Asks what the scenes and pins should keep at a new frame rate, a new start or both.
import widgets/dialog
import ../rules/project { Keep }
import ../rules/timebase { Timebase }

pub view KeepQuestion(from: Timebase, to: Timebase, on.answer: Keep, on.close) {
  live new_rate = if to.rate == from.rate { "" } else { " at {to.rate.label}" }
  live new_start = if to.start == from.start { "" } else { " with a start of {to.timecode(0)}" }

  <dialog.AlertDialog class="keep-question" aria-labelledby="keep-title" on.close={on.close()}>
    <h2 id="keep-title">"Where should the scenes and pins be{@new_rate}{@new_start}?"</h2>
    <p>
      if to.start == from.start {
        "If you took them from lists in timecode, their timecodes will keep them on the same cuts. "
        "If you took them from subtitles or other times by the clock, their clock times will."
      } else {
        "If you took them from the master's timecode, their timecodes will keep them reading the same. "
        "If you counted them from the first frame, their clock times will keep them as far from it."
      }
    </p>
    <footer>
      <button type="button" on.click={on.close()}>"Keep editing"</button>
      <button type="button" on.click={on.answer(:timecodes)}>"Keep their timecodes"</button>
      <button type="button" on.click={on.answer(:clock_times)}>"Keep their clock times"</button>
    </footer>
  </dialog.AlertDialog>
}
