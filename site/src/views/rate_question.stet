// Asks what the scenes and pins should keep at a new frame rate.
import widgets/dialog
import ../rules/project { Keep }
import ../rules/timecode { Rate }

pub view RateQuestion(rate: Rate, on.answer: Keep, on.close) {
  <dialog.AlertDialog class="rate-question" aria-labelledby="rate-title" on.close={on.close()}>
    <h2 id="rate-title">"Where should the scenes and pins be at {rate.label}?"</h2>
    <p>
      "If you took them from lists in timecode, their timecodes will keep them on the same cuts. "
      "If you took them from subtitles or other times by the clock, their clock times will."
    </p>
    <footer>
      <button type="button" on.click={on.close()}>"Keep editing"</button>
      <button type="button" on.click={on.answer(:timecodes)}>"Keep their timecodes"</button>
      <button type="button" on.click={on.answer(:clock_times)}>"Keep their clock times"</button>
    </footer>
  </dialog.AlertDialog>
}
