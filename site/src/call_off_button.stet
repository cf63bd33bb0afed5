// The manager's button for calling an opening off, and the question that it asks first.
import widgets/dialog
import ../../src/call_offs
import ../../src/entries { Entry }
import ./reason_options { ReasonOptions }
import ./wording { unit_label, unit_label_phrase, when_label }

var asked_about: Entry? = none

pub view CallOffButton(entry: Entry, ...button) {
  <button aria-label="Call off {unit_label(entry)}" on.click={@asked_about = entry} ...>
    "Call off"
  </button>
}

// The shell draws this. It isn't in the button's row, which someone else's change may take out of
// the filter.
pub view CallOffDialog() {
  if @asked_about is some(entry) {
    <dialog.AlertDialog
      class="call-off"
      aria-label="Call off this opening?"
      on.close={@asked_about = none}
    >
      <h2>"Call off {unit_label_phrase(entry)}?"</h2>
      <form
        on.submit={
          await Server.call_offs.call_off(entry.id, form)
          if @asked_about?.id == entry.id { @asked_about = none }
        }
      >
        <p>
          "It's set for {when_label(entry.day, entry.time)}. Its crew will be told to leave the lock alone. This can't be undone."
        </p>
        <label>
          "Reason"
          <select name="reason"><ReasonOptions/></select>
        </label>
        <footer>
          <button type="button" on.click={@asked_about = none}>"Keep it on"</button>
          <button class="danger">"Call it off"</button>
        </footer>
      </form>
    </dialog.AlertDialog>
  }
}
