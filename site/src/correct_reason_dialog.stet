// The manager's form for correcting why an opening was called off.
import editing { Draft }
import locale
import time
import widgets/dialog
import ../../share/labels { unit_phrase, unit_title }
import ../../share/terms { Reason }
import ../../src/call_offs
import ../../src/entries { Entry }
import ./wording { day_label, unit_label, when_label }

// `today` is on the site's clock.
pub view CorrectReasonDialog(entry: Entry, present: Reason, today: time.Date, on.close) {
  var draft = Draft.of(present)

  <dialog.Dialog aria-label="Correct this call-off" on.close={on.close()}>
    <h2>"Why was {unit_phrase(unit_label(entry))} called off?"</h2>
    <form
      edits={edit @draft}
      key={entry.id}
      on.submit={
        await Server.call_offs.correct_reason(entry.id, form)
        on.close()
      }
    >
      <p>
        "The opening on {when_label(entry)} stays called off. Nobody is mailed again, or has to confirm again."
      </p>
      if entry.reposted is some(next) {
        day = if next.day == today { "today" } else { "on {day_label(next.day)}" }
        subject = if next.possible_unit is some(unit) {
          "{unit_title(unit)} may be the same unit, and"
        } else {
          unit_title(entry.unit)
        }

        <p class="alert warning still-on">
          "{subject} has an opening {day} at {locale.time(next.time)}, which is still on. Correcting this reason won't call that one off."
        </p>
      }
      <label>
        "Reason"
        <select value={edit @draft}>
          for reason in Reason.all { <option value={reason.name}>{reason.sentence}</option> }
        </select>
      </label>
      <footer>
        <button type="button" on.click={on.close()}>"Cancel"</button>
        <button class="primary">"Save"</button>
      </footer>
    </form>
  </dialog.Dialog>
}
