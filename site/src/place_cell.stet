// One place on an opening: who holds it, or else a button to take it.
import icons { Icon }
import widgets/dialog
import ../../src/entries { Entry, Holder, Slot }
import ../../src/places
import ./wording { unit_label }

pub view PlaceCell(entry: Entry, slot: Slot) {
  live job = "{slot.place.noun} for {unit_label(entry)}"

  action give_up(holder_id: Text) {
    skip if running

    if await dialog.confirm(
      "Give up your place as {@job}?",
      accept: "Give it up",
      decline: "Keep it",
    ) {
      await Server.places.vacate(entry.id, slot.place, holder_id)
    }
  }

  // When the button that has the focus goes, this gets it.
  <div class="slot" tabindex="-1">
    if slot.holder is some(holder) {
      <HolderName entry={entry} holder={holder}/>
      if holder.is_me and entry.is_on {
        <button
          class="ghost icon small"
          aria-label="Give up {@job}"
          data-tip="Give up this place"
          on.click={give_up(holder.id)}
        >
          <Icon name={icons.x}/>
        </button>
      }
    } else if slot.refusal is none {
      verb = if entry.my_place is none { "Sign up" } else { "Move here" }
      <button
        class="small sign-up"
        aria-label="{verb} as {@job}"
        on.click={await Server.places.sign_up(entry.id, slot.place)}
      >
        {verb}
      </button>
    } else if slot.refusal is some(:works_here | :has_no_site) {
      <small class="muted">"Open to other sites"</small>
    } else {
      <span class="muted">"—"</span>
    }
  </div>
}

view HolderName(entry: Entry, holder: Holder) {
  <span class="holder">
    if entry.status is :opened {
      // This may be printed for the tenant's file, where "You" would name nobody.
      <span>{holder.name}</span> " " <small class="muted">{holder.workplace}</small>
    } else if holder.is_me {
      <b class="me">"You"</b>
    } else {
      <span>{holder.name}</span>
      if holder.workplace != entry.site_name { " " <small class="muted">{holder.workplace}</small> }
    }
  </span>
}
