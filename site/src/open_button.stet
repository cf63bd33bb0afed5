// The recorder's button for opening a unit, and the question that it asks first.
import icons { Icon }
import widgets/dialog
import ../../src/entries { Entry }
import ../../src/unlocking
import ./wording { unit_label_phrase }

var asked_about: Entry? = none

pub view OpenButton(entry: Entry, ...button) {
  <button aria-label="Open the {unit_label_phrase(entry)}" on.click={@asked_about = entry} ...>
    <Icon name={icons.lock_open}/>"Open the unit"
  </button>
}

// The shell draws this. A call-off takes the button away, and the recorder must still get an
// answer.
pub view OpenDialog() {
  if @asked_about is some(entry) {
    <dialog.AlertDialog aria-label="Open this unit?" on.close={@asked_about = none}>
      <h2>"Open {unit_label_phrase(entry)}?"</h2>
      <form
        on.submit={
          await Server.unlocking.open(entry.id)
          if @asked_about?.id == entry.id { @asked_about = none }
        }
      >
        <p>
          "Check the number on the door, and cut the lock only once this shows “Opened”. This can't be undone."
        </p>
        <footer>
          <button type="button" on.click={@asked_about = none}>"Not now"</button>
          <button class="primary">"Open it"</button>
        </footer>
      </form>
    </dialog.AlertDialog>
  }
}
