// The manager's button for calling an opening off, and the question that it asks first.
import widgets/dialog
import ../../share/labels { unit_phrase }
import ../../share/terms { Reason }
import ../../src/call_offs
import ../../src/entries { Entry }
import ./wording { unit_label, when_label }

var asked_about: Entry? = none

pub view CallOffButton(entry: Entry, ...button) {
  <button aria-label="Call off {unit_label(entry)}" on.click={@asked_about = entry} ...>
    "Call off"
  </button>
}

// The shell draws this. It isn't in the button's row, which someone else's change may take out of
// the filter.
pub view CallOffDialog() {
  if @asked_about is some(entry) {
    <dialog.AlertDialog
      class="call-off"
      aria-label="Call off this opening?"
      on.close={@asked_about = none}
    >
      <h2>"Call off {unit_phrase(unit_label(entry))}?"</h2>
      <form
        on.submit={
          await Server.call_offs.call_off(entry.id, form)
          if @asked_about?.id == entry.id { @asked_about = none }
        }
      >
        <p>
          "It's set for {when_label(entry)}. Its crew will be told to leave the lock alone. This can't be undone."
        </p>
        <label>
          "Reason"
          <select name="reason">
            for reason in Reason.all { <option value={reason.name}>{reason.sentence}</option> }
          </select>
        </label>
        <footer>
          <button type="button" on.click={@asked_about = none}>"Keep it on"</button>
          <button class="danger">"Call it off"</button>
        </footer>
      </form>
    </dialog.AlertDialog>
  }
}
