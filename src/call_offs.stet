// Calling an opening off, and making sure that its crew know.
import calls { Edit }
import server/backend { Now, Tx, User }
import ../share/labels { unit_phrase, unit_title }
import ../share/terms { Place, Reason }
import ./access
import ./crew_mail
import ./entries { Entry }
import ./follow_ups
import ./newer_openings { Found }
import ./opening { Opening, Posting }
import ./roles
import ./sites
import ./state { State }
import ./units { unit_key }

// This takes no `Seen`, since a change in the crew must never hold up a call-off.
export mutation call_off(edit db: State, edit tx: Tx, id: Text, reason: Reason) {
  // Nothing stops a manager from calling off an opening that's still on, even once it has begun.
  claim succeeds
    == (roles.is_manager(old tx.role)
      and (old db).openings.row(id) is some(earlier)
      and earlier.called_off is none
      and earlier.opened is none
      and old tx.now < earlier.posting.closes)
  claim if succeeds {
    (old db).openings.row(id) is some(earlier)
      and db.openings.row(id) == some(Opening { ..earlier, called_off: reason })
  }

  claim every other_id: Text {
    if other_id != id { db.openings.row(other_id) == (old db).openings.row(other_id) }
  }

  access.check_manager(tx.role, "call off an opening")
  check_not_reposted(db, id, tx.now)
  var saved = access.opening_to_change(db, id, tx.now)
  saved.called_off = reason
  db.openings.put(id, saved)
  db.add_to_history(edit tx, id, :called_off(reason))
  for place in Place.all {
    if saved.crew.holder(place) is some(holder) { crew_mail.tell(edit tx, holder, id, :called_off) }
  }
}

// A manager whose screen is behind would take "It has been called off" to mean that the lock is
// safe.
fn check_not_reposted(db: State, id: Str, now: Moment) {
  saved = access.find_opening(db, id)
  if saved.is_on(now) { return }
  newer = newer_openings.still_on_or_opened(db, id, saved, now) else return
  fail calls.invalid(news_of_reposting(db, saved, newer))
}

fn news_of_reposting(db: State, ended: Opening, newer: Found) -> Text {
  unit = unit_title(ended.posting.unit)
  match newer {
    :surely(own) if own.opened is not none =>
      "{unit} has been posted again. {access.why_closed(db, own)}"
    :surely(own) => {
      advice = "{unit} has been posted again, and is still on. Call off its new opening. It's set for {own.posting.when()}."
      if ended.opened is none { advice } else { "{access.why_closed(db, ended)} {advice}" }
    }
    :maybe(other) => {
      fate = if other.opened is some(opened) {
        "was already opened at {sites.time_at(db, other.posting.site_id, opened.at)}"
      } else {
        "has an opening on {other.posting.when()}, which is still on"
      }

      "{access.why_closed(db, ended)} {unit_title(other.posting.unit)} may be the same unit, and {fate}."
    }
  }
}

// Returns the reason that's now saved, which the form goes on from.
export mutation correct_reason(
  edit db: State,
  edit tx: Tx,
  id: Text,
  change: Edit<Reason>,
) -> Reason {
  // A manager who has seen the present reason can choose any, on any day. The one exception is a
  // change to paid while the unit surely has a crew on the way.
  claim every present: Reason {
    every wanted: Reason {
      if roles.is_manager(old tx.role)
          and (old db).openings.row(id)?.called_off == present
          and change == Edit.of(present, wanted) {
        if wanted is :paid and present is not :paid and is_on_again(old db, id, old tx.now) {
          fails
        } else {
          succeeds and result == wanted
        }
      }
    }
  }

  claim if succeeds {
    roles.is_manager(old tx.role)
      and (old db).openings.row(id) is some(earlier)
      and earlier.called_off is not none
      and db.openings.row(id) == some(Opening { ..earlier, called_off: result })
  }

  claim if succeeds and (old db).openings.row(id)?.called_off == result { identical(db, old db) }

  // No other crew is stood down, and this one isn't troubled again or let off confirming.
  claim every other_id: Text {
    if other_id != id { db.openings.row(other_id) == (old db).openings.row(other_id) }
  }

  claim every key: (Text, Text) { db.confirmations.row(key) == (old db).confirmations.row(key) }
  claim crew_mail.tell never called

  // It keeps only a line that was in "Follow up" already.
  claim every other_id: Text {
    if db.kept_lines.row(other_id) != (old db).kept_lines.row(other_id) {
      other_id == id and follow_ups.is_listed(old db, id, old tx.now)
    }
  }

  access.check_manager(tx.role, "correct the reason for a call-off")
  saved = access.find_opening(db, id)
  present = saved.called_off else fail calls.invalid(
    "This opening of {unit_phrase(saved.posting.unit)} isn't called off, so it has no reason to correct."
  )
  if saved.opened is not none { panic("no opening is both opened and called off") }
  reason = change.over(present)
  if reason == present { return reason }
  if reason is :paid { check_none_is_on(db, saved.posting, tx.now) }
  if present is :postponed and follow_ups.is_listed(db, id, tx.now) {
    db.kept_lines.put(id, tx.now)
  }

  db.openings.put(id, Opening { ..saved, called_off: reason })
  db.add_to_history(edit tx, id, :corrected_reason(reason))
  reason
}

// A correction tells no other crew, so the unit's newer opening has to be called off by itself.
fn check_none_is_on(db: State, posting: Posting, now: Moment) {
  if newer_openings.still_on(db, posting, now) is some(:surely(own)) {
    fail calls.invalid(
      "{unit_title(posting.unit)} has an opening on {own.posting.when()}, which is still on. Call that one off first."
    )
  }
}

// One of the crew says that they'll leave the lock alone, so the manager needn't phone them.
export mutation confirm(edit db: State, edit tx: Tx, id: Text) {
  claim succeeds == is_stood_down(old db, id, old tx.user_id)
  claim if succeeds { db.confirmations.row((id, old tx.user_id)) is not none }

  // Confirming one call-off doesn't hide the warning about another.
  claim every key: (Text, Text) {
    if key.0 != id { db.confirmations.row(key) == (old db).confirmations.row(key) }
  }

  access.check_may_confirm(db, tx, id)
  if db.has_confirmed(id, tx.user_id) { return }
  db.confirmations.put((id, tx.user_id), tx.now)
  db.add_to_history(edit tx, id, :confirmed)
}

// The openings that this person is told to leave alone at the top of every screen.
export query my_warnings(user: User, db: State, now: Now) -> List<Entry> {
  claim succeeds

  // Nobody is warned off an opening that's still on, or one whose crew they aren't on.
  claim if succeeds {
    every entry in result {
      entry.status is :called_off and is_stood_down(db, entry.id, user.id)
    }
  }

  claim if succeeds {
    every id: Text {
      result.any(entry => entry.id == id) == needs_warning(db, id, user.id, now)
    }
  }

  // Whatever else they hold, they're warned until they confirm. If the tenant paid, they're also
  // warned whenever they might be at the lock.
  claim if succeeds {
    every id: Text {
      if is_stood_down(db, id, user.id)
          and (db.confirmations.row((id, user.id)) is none or is_paid_and_due(db, id, now)) {
        result.any(entry => entry.id == id)
      }
    }
  }

  // A phone shows only the first few. So a call-off that they may not know of, for a lock that they
  // might yet cut, never comes after one of any other kind.
  claim if succeeds {
    every i in 1..result.size {
      if is_news(db, result[i].id, user.id, now) { is_news(db, result[i - 1].id, user.id, now) }
    }
  }

  warnings = warnings_for(db, user.id, now).map(id => Entry(db, id, user, now))
  warnings.sorted_by(it => (is_over(db, it.id, now), db.has_confirmed(it.id, user.id), it.starts))
}

fn warnings_for(db: State, person_id: Text, now: Moment) -> List<Text> {
  claim every id: Text { result.has(id) == needs_warning(db, id, person_id, now) }

  called_off = db.openings.all_with_key(it => it.stood_down, person_id).keys()
  called_off.filter(id => {
    not db.has_confirmed(id, person_id)
      or (is_imminent(db, id, now) and not is_superseded(db, id, person_id, now))
  })
}

// Someone who confirmed a week ago may have forgotten by the day.
fn is_imminent(db: State, id: Str, now: Moment) -> Bool {
  db.openings.get(id) is some(saved) and saved.posting.starts - 24h <= now < saved.posting.closes
}

// Telling someone to leave alone the lock that they're due to cut would teach them to ignore
// warnings. But if the tenant paid, the new opening may be the mistake.
fn is_superseded(db: State, id: Text, person_id: Text, now: Moment) -> Bool {
  claim result
    == (db.openings.row(id) is some(stored)
      and stored.called_off is not some(:paid)
      and is_due_to_open(db, stored, person_id, now))

  saved = db.openings.get(id) else return false
  if saved.called_off is some(:paid) { return false }
  unit = unit_key(saved.posting.unit)
  db.upcoming(now).any(other_id => {
    db.openings.get(other_id) is some(other)
      and other.called_off is none
      and other.crew.place_of(person_id) is not none
      and other.posting.site_id == saved.posting.site_id
      and unit_key(other.posting.unit).is_surely(unit)
  })
}

fn is_over(db: State, id: Str, now: Moment) -> Bool {
  db.openings.get(id) is some(saved) and saved.posting.closes <= now
}

// ## What the claims mean

// The opening is called off, and they're on its crew.
spec fn is_stood_down(db: State, id: Text, person_id: Text) -> Bool {
  db.openings.row(id) is some(saved)
    and saved.called_off is not none
    and is_on_crew(saved, person_id)
}

spec fn is_on_crew(saved: Opening, person_id: Text) -> Bool {
  saved.crew.cutter == person_id
    or saved.crew.recorder == person_id
    or saved.crew.witness == person_id
}

// However long ago it was called off, each of its crew is warned until they've confirmed. They're
// also warned from 24 hours before its time until its day is over, unless they're due to open that
// unit after all, and the tenant didn't pay.
spec fn needs_warning(db: State, id: Text, person_id: Text, now: Moment) -> Bool {
  saved = db.openings.row(id) else return false
  is_left_out = saved.called_off is not some(:paid) and is_due_to_open(db, saved, person_id, now)
  is_stood_down(db, id, person_id)
    and (db.confirmations.row((id, person_id)) is none
      or (saved.posting.starts - 24h <= now < saved.posting.closes and not is_left_out))
}

// They hold a place on an opening for the same unit at the same site, which is still on, or is
// opened and hasn't reached its midnight.
spec fn is_due_to_open(db: State, saved: Opening, person_id: Text, now: Moment) -> Bool {
  any other_id: Text {
    db.openings.row(other_id) is some(other)
      and other.called_off is none
      and now < other.posting.closes
      and is_on_crew(other, person_id)
      and other.posting.site_id == saved.posting.site_id
      and unit_key(other.posting.unit).is_surely(unit_key(saved.posting.unit))
  }
}

// Surely the same unit has an opening at that site which is still on.
spec fn is_on_again(db: State, id: Text, now: Moment) -> Bool {
  saved = db.openings.row(id) else return false
  any other_id: Text {
    db.openings.row(other_id) is some(other)
      and other.called_off is none
      and other.opened is none
      and now < other.posting.closes
      and other.posting.site_id == saved.posting.site_id
      and unit_key(other.posting.unit).is_surely(unit_key(saved.posting.unit))
  }
}

spec fn is_paid_and_due(db: State, id: Text, now: Moment) -> Bool {
  db.openings.row(id) is some(saved)
    and saved.called_off is some(:paid)
    and saved.posting.starts - 24h <= now < saved.posting.closes
}

spec fn is_news(db: State, id: Text, person_id: Text, now: Moment) -> Bool {
  db.openings.row(id) is some(saved)
    and now < saved.posting.closes
    and db.confirmations.row((id, person_id)) is none
}
