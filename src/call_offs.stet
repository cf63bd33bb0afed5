// Calling an opening off.
import calls { Edit }
import server/backend { Now, Tx, User }
import ../share/labels { possibly_same, unit_phrase, unit_title }
import ../share/terms { Place, Reason }
import ./access
import ./crew_mail
import ./entries { Entry }
import ./follow_ups
import ./newer_openings { Found }
import ./opening { Opening, Posting }
import ./roles
import ./sites
import ./state { State }
import ./units { unit_key }

// These are parts, and not modules, so that their requests' addresses are under /_calls/call_offs.
part corrections, warnings

// This takes no `Seen`, since a change in the crew must never hold up a call-off.
export mutation call_off(edit db: State, edit tx: Tx, id: Text, reason: Reason) {
  // Nothing stops a manager from calling off an opening that's still on, even once it has begun.
  claim succeeds
    == (roles.is_manager(old tx.role)
      and (old db).openings.row(id) is some(earlier)
      and earlier.called_off is none
      and earlier.opened is none
      and old tx.now < earlier.posting.closes)
  claim if succeeds {
    (old db).openings.row(id) is some(earlier)
      and db.openings.row(id) == some(Opening { ..earlier, called_off: reason })
  }

  claim every other_id: Text {
    if other_id != id { db.openings.row(other_id) == (old db).openings.row(other_id) }
  }

  access.check_manager(tx.role, "call off an opening")
  check_not_reposted(db, id, tx.now)
  var saved = access.opening_to_change(db, id, tx.now)
  saved.called_off = reason
  db.openings.put(id, saved)
  db.add_to_history(edit tx, id, :called_off(reason))
  for place in Place.all {
    if saved.crew.holder(place) is some(holder) { crew_mail.tell(edit tx, holder, id, :called_off) }
  }
}

// A manager whose screen is behind would take "It has been called off" to mean that the lock is
// safe.
fn check_not_reposted(db: State, id: Str, now: Moment) {
  saved = access.find_opening(db, id)
  if saved.is_on(now) { return }
  newer = newer_openings.still_on_or_opened(db, id, saved, now) else return
  fail calls.invalid(news_of_reposting(db, saved, newer))
}

fn news_of_reposting(db: State, ended: Opening, newer: Found) -> Text {
  unit = unit_title(ended.posting.unit)
  match newer {
    :surely(own) if own.opened is not none =>
      "{unit} has been posted again. {access.why_closed(db, own)}"
    :surely(own) => {
      advice = "{unit} has been posted again, and is still on. Call off its new opening. It's set for {own.posting.when()}."
      if ended.opened is none { advice } else { "{access.why_closed(db, ended)} {advice}" }
    }
    :maybe(other) => {
      fate = if other.opened is some(opened) {
        "was already opened at {sites.time_at(db, other.posting.site_id, opened.at)}"
      } else {
        "has an opening on {other.posting.when()}, which is still on"
      }

      "{access.why_closed(db, ended)} {possibly_same(other.posting.unit)}, and {fate}."
    }
  }
}
