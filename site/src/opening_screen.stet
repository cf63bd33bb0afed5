// One opening, with its crew and its history.
import locale
import widgets/dialog
import ../../src/call_offs
import ../../src/entries { Entry, Holder, Slot }
import ../../src/history
import ../../src/places
import ./call_off_button { CallOffButton }
import ./correct_reason_dialog { CorrectReasonDialog }
import ./layout { Shell }
import ./ledger { StatusBadge }
import ./open_button { OpenButton }
import ./place_cell { PlaceCell }
import ./record_section { RecordSection }
import ./warnings { Warning }
import ./wording { unit_label_title }

view OpeningScreen(id: Text) at "/openings/{id}" in Shell {
  live sheet = await Server.history.of_opening(id)
  live my_warnings = await Server.call_offs.my_warnings()
  live entry = @sheet.entry
  var is_correcting = false

  <title>{unit_label_title(@entry)}</title>
  <header>
    <hgroup>
      <h1>{unit_label_title(@entry)}</h1>
      <p>
        "{locale.date(@entry.day, :full)}, at {locale.time(@entry.time)}"
        if not @sheet.address.is_blank() { " · {@sheet.address}" }
      </p>
    </hgroup>
    if @entry.is_mine_to_open { <OpenButton entry={@entry} class="primary"/> }
    if @entry.may_manage { <CallOffButton entry={@entry} class="danger"/> }
    if @sheet.may_correct {
      <button on.click={@is_correcting = true}>"Correct the reason"</button>
    }
  </header>

  // The shell may be showing this warning already.
  if @entry.status is :called_off and not @my_warnings.any(warned => warned.id == id) {
    <Warning entry={@entry}/>
  }
  if not @entry.note.is_blank() { <p class="alert">{@entry.note}</p> }
  if @sheet.paperwork is some(paperwork) { <RecordSection entry={@entry} paperwork={paperwork}/> }
  <div class="columns">
    <section>
      <div class="row"><h2>"Crew"</h2><StatusBadge entry={@entry}/></div>
      <ul class="list crew">
        for slot in @entry.slots {
          <CrewRow entry={@entry} slot={slot}/>
        }
      </ul>
    </section>
    <section>
      <h2>"History"</h2>
      <ul class="list history">
        for line in @sheet.lines {
          <li><div>{line.text}</div><small class="muted">{line.when}</small></li>
        }
      </ul>
    </section>
  </div>
  if @is_correcting and @entry.called_off is some(present) {
    <CorrectReasonDialog
      entry={@entry}
      present={present}
      today={@sheet.today}
      on.close={@is_correcting = false}
    />
  }
}

view CrewRow(entry: Entry, slot: Slot) {
  action take_off(holder: Holder) {
    skip if running

    if await dialog.confirm("Take {holder.name} off this crew?", accept: "Take them off") {
      await Server.places.vacate(entry.id, slot.place, holder.id)
    }
  }

  <li>
    <span class="muted place-title">{slot.place.title}</span>
    <PlaceCell entry={entry} slot={slot}/>
    if entry.may_manage and slot.holder is some(holder) and not holder.is_me {
      <button class="small" aria-label="Take off {holder.name}" on.click={take_off(holder)}>
        "Take off"
      </button>
    }
  </li>
}
