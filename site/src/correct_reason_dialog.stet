// The manager's form for correcting why an opening was called off.
import editing { Draft }
import locale
import time
import widgets/dialog
import ../../share/labels { possibly_same, unit_title }
import ../../share/terms { Reason }
import ../../src/call_offs
import ../../src/entries { Entry }
import ./reason_options { ReasonOptions }
import ./wording { unit_label_phrase, when_label }

// `today` is on the site's clock.
pub view CorrectReasonDialog(entry: Entry, present: Reason, today: time.Date, on.close) {
  var draft = Draft.of(present)

  <dialog.Dialog aria-label="Correct this call-off" on.close={on.close()}>
    <h2>"Why was {unit_label_phrase(entry)} called off?"</h2>
    <form
      edits={edit @draft}
      key={entry.id}
      on.submit={
        await Server.call_offs.correct_reason(entry.id, form)
        on.close()
      }
    >
      <p>
        "The opening on {when_label(entry.day, entry.time)} stays called off. Nobody is mailed again, or has to confirm again."
      </p>
      if entry.reposted is some(next) {
        when = if next.day == today {
          "today at {locale.time(next.time)}"
        } else {
          "on {when_label(next.day, next.time)}"
        }

        subject = if next.possible_unit is some(unit) {
          "{possibly_same(unit)}, and"
        } else {
          unit_title(entry.unit)
        }

        <p class="alert warning still-on">
          "{subject} has an opening {when}, which is still on. Correcting this reason won't call that one off."
        </p>
      }
      <label>
        "Reason"
        <select value={edit @draft}><ReasonOptions/></select>
      </label>
      <footer>
        <button type="button" on.click={on.close()}>"Cancel"</button>
        <button class="primary">"Save"</button>
      </footer>
    </form>
  </dialog.Dialog>
}
