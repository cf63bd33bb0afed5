// Writing an opened unit's record, and signing it.
import calls { Edit, Seen }
import server/backend { Now, Tx, User }
import ../share/terms { Place }
import ./access
import ./entries { Entry }
import ./opening { Opening }
import ./sites
import ./state { State }
import ./unit_record { Inventory, UnitRecord }

// Returns what's now saved, which the form goes on from.
export mutation save(
  edit db: State,
  edit tx: Tx,
  id: Text,
  change: Edit<Inventory?>,
) -> Inventory? {
  claim if succeeds {
    result is some(typed) and db.unit_records.row(id) == some(UnitRecord { inventory: typed })
  }

  access.check_was_there(db, tx, id, :recorder, "write its record")
  earlier = db.unit_records.get(id)
  if earlier?.signed_at is not none {
    fail calls.invalid("The witness has signed this record, so it can't be changed.")
  }

  inventory = change.over(earlier?.inventory)
    else fail calls.invalid("Enter the seal's number and the contents.")
  db.unit_records.put(id, UnitRecord { inventory })
  db.add_to_history(edit tx, id, :saved_record)
  inventory
}

// `seen` is the record as the witness read it.
export mutation sign(edit db: State, edit tx: Tx, id: Text, seen: Seen<Inventory>) {
  // The witness can always sign what's saved, on any day, and nothing but what they read is signed.
  claim succeeds
    == ((old db).openings.row(id) is some(stored)
      and stored.opened is not none
      and stored.crew.witness == old tx.user_id
      and (old db).unit_records.row(id) == some(UnitRecord { inventory: seen.value }))
  claim if succeeds {
    db.unit_records.row(id) == some(UnitRecord { inventory: seen.value, signed_at: old tx.now })
  }

  access.check_was_there(db, tx, id, :witness, "sign its record")
  written = db.unit_records.get(id) else fail calls.invalid("There's no record to sign yet.")
  if written.signed_at is not none { fail calls.invalid("You've already signed this record.") }
  seen.check_unchanged(written.inventory, message: changed_since_read)
  db.unit_records.put(id, UnitRecord { ..written, signed_at: tx.now })
  db.add_to_history(edit tx, id, :signed_record)
}

const changed_since_read =
  "The record has changed since you read it. Read it again before you sign."

// Whose turn it is with an opened unit's record. That's none once it's signed.
pub fn next_place(db: State, id: Str) -> Place? {
  written = db.unit_records.get(id) else return :recorder
  if written.signed_at is none { :witness } else { none }
}

// The opened units whose records are waiting for this person, earliest first.
export query my_reminders(user: User, db: State, now: Now) -> List<Entry> {
  claim succeeds
  claim if succeeds {
    every id: Text {
      result.any(entry => entry.id == id) == is_their_turn(db, id, user.id)
    }
  }

  waiting = db.openings.all_with_key(it => it.record_keepers, user.id).keys().filter(id => {
    next_place(db, id) is some(place)
      and not db.dismissals.has(id)
      and db.openings.get(id) is some(saved)
      and access.holds(user, saved, place)
  })

  waiting.map(id => Entry(db, id, user, now)).sorted_by(entry => entry.starts)
}

// A record as it's shown to one person. `signed_on` is on the site's clock.
pub data Paperwork { inventory: Inventory?, signed_on: Text?, may_write: Bool, may_sign: Bool }

// Returns none until the unit is opened.
pub fn paperwork(db: State, id: Str, saved: Opening, viewer: User) -> Paperwork? {
  if saved.opened is none { return none }
  (written, clock) = (db.unit_records.get(id), db.site_clock(saved.posting.site_id))
  signed_at = written?.signed_at
  Paperwork {
    inventory: written?.inventory,
    signed_on: signed_at.map(moment => clock.format("%b %-d, %Y at %-I:%M %p", moment)),
    may_write: access.holds(viewer, saved, :recorder) and signed_at is none,
    may_sign: access.holds(viewer, saved, :witness) and written is not none and signed_at is none,
  }
}

// ## What the claims mean

spec fn is_their_turn(db: State, id: Text, person_id: Text) -> Bool {
  saved = db.openings.row(id) else return false
  if saved.opened is none or db.dismissals.row(id) is not none { return false }
  written = db.unit_records.row(id) else return saved.crew.recorder == person_id
  written.signed_at is none and saved.crew.witness == person_id
}
