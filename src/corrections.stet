// Correcting the reason for a call-off.
part of call_offs

// Returns the reason that's now saved, which the form goes on from.
export mutation correct_reason(
  edit db: State,
  edit tx: Tx,
  id: Text,
  change: Edit<Reason>,
) -> Reason {
  // A manager who has seen the present reason can choose any, on any day. The one exception is a
  // change to paid while the unit surely has a crew on the way.
  claim every present: Reason {
    every wanted: Reason {
      if roles.is_manager(old tx.role)
          and (old db).openings.row(id)?.called_off == present
          and change == Edit.of(present, wanted) {
        if wanted is :paid and present is not :paid and is_on_again(old db, id, old tx.now) {
          fails
        } else {
          succeeds and result == wanted
        }
      }
    }
  }

  claim if succeeds {
    roles.is_manager(old tx.role)
      and (old db).openings.row(id) is some(earlier)
      and earlier.called_off is not none
      and db.openings.row(id) == some(Opening { ..earlier, called_off: result })
  }

  claim if succeeds and (old db).openings.row(id)?.called_off == result { identical(db, old db) }

  // No other crew is stood down, and this one isn't troubled again or let off confirming.
  claim every other_id: Text {
    if other_id != id { db.openings.row(other_id) == (old db).openings.row(other_id) }
  }

  claim every key: (Text, Text) { db.confirmations.row(key) == (old db).confirmations.row(key) }
  claim crew_mail.tell never called

  // It keeps only a line that was in "Follow up" already.
  claim every other_id: Text {
    if db.kept_lines.row(other_id) != (old db).kept_lines.row(other_id) {
      other_id == id and follow_ups.is_listed(old db, id, old tx.now)
    }
  }

  access.check_manager(tx.role, "correct the reason for a call-off")
  saved = access.find_opening(db, id)
  present = saved.called_off else fail calls.invalid(
    "This opening of {unit_phrase(saved.posting.unit)} isn't called off, so it has no reason to correct."
  )
  if saved.opened is not none { panic("no opening is both opened and called off") }
  reason = change.over(present)
  if reason == present { return reason }
  if reason is :paid { check_none_is_on(db, saved.posting, tx.now) }
  if present is :postponed and follow_ups.is_listed(db, id, tx.now) {
    db.kept_lines.put(id, tx.now)
  }

  db.openings.put(id, Opening { ..saved, called_off: reason })
  db.add_to_history(edit tx, id, :corrected_reason(reason))
  reason
}

// A correction tells no other crew, so the unit's newer opening has to be called off by itself.
fn check_none_is_on(db: State, posting: Posting, now: Moment) {
  if newer_openings.still_on(db, posting, now) is some(:surely(own)) {
    fail calls.invalid(
      "{unit_title(posting.unit)} has an opening on {own.posting.when()}, which is still on. Call that one off first."
    )
  }
}

// ## What the claims mean

// Surely the same unit has an opening at that site which is still on.
spec fn is_on_again(db: State, id: Text, now: Moment) -> Bool {
  saved = db.openings.row(id) else return false
  any other_id: Text {
    db.openings.row(other_id) is some(other)
      and other.called_off is none
      and other.opened is none
      and now < other.posting.closes
      and other.posting.site_id == saved.posting.site_id
      and unit_key(other.posting.unit).is_surely(unit_key(saved.posting.unit))
  }
}
