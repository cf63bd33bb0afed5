// Opening a unit, which its recorder does just before the lock is cut.
import calls
import server/backend { Tx }
import ../share/labels { unit_title }
import ./access
import ./opening { Attendee, Opening }
import ./sites
import ./state { State }

export mutation open(edit db: State, edit tx: Tx, id: Text) {
  claim succeeds == may_open(old db, id, old tx.user_id, old tx.now)
  claim if succeeds {
    db.openings.row(id) is some(later)
      and later.called_off is none
      and later.crew == (old db).openings.row(id)?.crew
      and later.opened is some(opened)
      and opened.at == old tx.now
      and describes(old db, later.crew.cutter, opened.cutter)
      and describes(old db, later.crew.recorder, opened.recorder)
      and describes(old db, later.crew.witness, opened.witness)
  }

  claim every other_id: Text {
    if other_id != id { db.openings.row(other_id) == (old db).openings.row(other_id) }
  }

  var saved = access.opening_to_change(db, id, tx.now)
  access.check_holds(tx, saved, :recorder, "open it")
  if db.status_of(saved, tx.now) is not :ready { fail calls.invalid(why_not_ready(saved)) }
  if tx.now < saved.posting.starts {
    due = sites.time_at(db, saved.posting.site_id, saved.posting.starts)
    fail calls.invalid("{unit_title(saved.posting.unit)} can't be opened before its time, {due}.")
  }

  saved.opened = db.opened_by(saved.crew, tx.now) else panic("a ready opening has a full crew")
  db.openings.put(id, saved)
  db.add_to_history(edit tx, id, :opened)
}

fn why_not_ready(saved: Opening) -> Text {
  if not saved.crew.is_full() {
    return "{unit_title(saved.posting.unit)} can't be opened until all three places are taken."
  }

  "{unit_title(saved.posting.unit)} can't be opened until it has a witness who works at another site."
}

// ## What the claims mean

// They're its recorder, its time has come, and it's ready.
spec fn may_open(db: State, id: Text, person_id: Text, now: Moment) -> Bool {
  db.openings.row(id) is some(saved)
    and saved.called_off is none
    and saved.opened is none
    and saved.posting.starts <= now < saved.posting.closes
    and saved.crew.cutter is not none
    and saved.crew.recorder == person_id
    and saved.crew.witness is some(witness)
    and db.people.row(witness)?.site_id is some(site_id)
    and site_id != saved.posting.site_id
}

// `kept` has the name that a place's holder has in `db`, and their site's.
spec fn describes(db: State, holder: Text?, kept: Attendee) -> Bool {
  person_id = holder else return false
  person = db.people.row(person_id) else return true
  site = if person.site_id is some(site_id) { db.sites.row(site_id) } else { none }
  kept.name == person.name and (site is none or site?.name == kept.workplace)
}

// No crew is told to leave alone a lock that they've been cleared to cut. `State.rules` requires
// every change to keep this.
pub spec fn none_is_opened_and_off(db: State) -> Bool {
  every id: Text {
    if db.openings.row(id) is some(saved) { saved.opened is none or saved.called_off is none }
  }
}
