// One place on an opening.
import ../../src/entries { Slot }

pub view PlaceCell(slot: Slot) {
  if slot.holder is some(holder) { {holder.name} } else { <span class="muted">"Open"</span> }
}
