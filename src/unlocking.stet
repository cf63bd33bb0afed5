// Opening a unit, which its recorder does just before the lock is cut.
import calls
import server/backend { Tx }
import ./access
import ./opening { Opening }
import ./sites
import ./state { State }

export mutation open(edit db: State, edit tx: Tx, id: Text) {
  var saved = access.opening_to_change(db, id, tx.now)
  access.check_holds(tx, saved, :recorder, "open it")
  if db.status_of(saved, tx.now) is not :ready { fail calls.invalid(why_not_ready(saved)) }
  if tx.now < saved.posting.starts {
    due = sites.time_at(db, saved.posting.site_id, saved.posting.starts)
    fail calls.invalid("Unit {saved.posting.unit} can't be opened before its time, {due}.")
  }

  saved.opened = db.opened_by(saved.crew, tx.now) else panic("a ready opening has a full crew")
  db.openings.put(id, saved)
  db.record(edit tx, id, :opened)
}

fn why_not_ready(saved: Opening) -> Text {
  if not saved.crew.is_full() {
    return "Unit {saved.posting.unit} can't be opened until all three places are taken."
  }

  "Unit {saved.posting.unit} can't be opened until it has a witness who works at another site."
}
