// The manager's button for calling an opening off, and the question that it asks first.
import widgets/dialog
import ../../share/terms { Reason }
import ../../src/call_offs
import ../../src/entries { Entry }
import ./wording { unit_label, when_label }

pub view CallOffButton(entry: Entry, ...button) {
  var is_asking = false

  <button aria-label="Call off {unit_label(entry)}" on.click={@is_asking = true} ...>
    "Call off"
  </button>
  if @is_asking {
    <dialog.AlertDialog
      class="call-off"
      aria-label="Call off this opening?"
      on.close={@is_asking = false}
    >
      <h2>"Call off unit {unit_label(entry)}?"</h2>
      <form on.submit={await Server.call_offs.call_off(entry.id, form)}>
        <p>
          "It's set for {when_label(entry)}. Its crew will be told to leave the lock alone. This can't be undone."
        </p>
        <label>
          "Reason"
          <select name="reason">
            for reason in Reason.all { <option value={reason.name}>{reason.sentence}</option> }
          </select>
        </label>
        <footer>
          <button type="button" on.click={@is_asking = false}>"Keep it on"</button>
          <button class="danger">"Call it off"</button>
        </footer>
      </form>
    </dialog.AlertDialog>
  }
}
