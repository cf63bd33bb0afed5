// An opened unit's record, which its recorder writes and its witness signs.
import calls
import editing { Draft }
import ../../share/terms { Place }
import ../../src/entries { Entry }
import ../../src/records { Paperwork }
import ../../src/unit_record { Inventory }
import ./layout { Field }

pub view RecordSection(entry: Entry, paperwork: Paperwork) {
  // The form stays if the record is signed meanwhile, so that what was typed isn't lost.
  var is_writing = paperwork.may_write and paperwork.inventory is none

  <section class="stack unit-record">
    <h2>"Record"</h2>
    if paperwork.inventory is some(inventory) {
      <Written id={entry.id} inventory={inventory} may_sign={paperwork.may_sign}/>
    }
    <p class="progress">
      if paperwork.signed_on is some(signed_on) {
        "Signed by {name_in(entry, :witness)}, the witness, on {signed_on}."
      } else if paperwork.inventory is none {
        "Waiting for {name_in(entry, :recorder)} to write it."
      } else {
        "Waiting for {name_in(entry, :witness)} to sign it."
      }
    </p>
    if @is_writing {
      <RecordForm id={entry.id} saved={paperwork.inventory} on.close={@is_writing = false}/>
    } else if paperwork.may_write {
      <div><button on.click={@is_writing = true}>"Correct the record"</button></div>
    }
  </section>
}

fn name_in(entry: Entry, place: Place) -> Text {
  slot = entry.slots.first_where(it => it.place == place)
  slot?.holder?.name else panic("an opened unit has a full crew")
}

view Written(id: Text, inventory: Inventory, may_sign: Bool) {
  // A correction can arrive while the witness is reading, and then their next press is stopped.
  live decision = calls.deciding_on(inventory)

  <dl>
    <dt>"Seal number"</dt>
    <dd>{inventory.seal}</dd>
    <dt>"Contents"</dt>
    <dd>{inventory.contents}</dd>
  </dl>
  if may_sign {
    <form on.submit={await Server.records.sign(id, @decision.seen)}>
      <p class="muted">"Once you've signed, it can't be changed."</p>
      <div><button class="primary">"Sign the record"</button></div>
    </form>
  }
}

view RecordForm(id: Text, saved: Inventory?, on.close) {
  var draft = Draft.of(saved)

  <form
    edits={edit @draft}
    key={id}
    on.submit={
      await Server.records.save(id, form)
      on.close()
    }
  >
    <Field label="New seal's number" value={edit @draft.seal} required autocomplete="off"/>
    <div>
      <label>
        "What's in the unit" <textarea rows="6" value={edit @draft.contents} required></textarea>
      </label>
    </div>
    <footer>
      if saved is not none {
        <button
          type="button"
          on.click={
            form.reset()
            on.close()
          }
        >
          "Cancel"
        </button>
      }
      <button class="primary">"Save the record"</button>
    </footer>
  </form>
}
