// Choosing whom to warn off a called-off opening, and taking their word that they know.
part of call_offs

// One of the crew says that they'll leave the lock alone, so the manager needn't phone them.
export mutation confirm(edit db: State, edit tx: Tx, id: Text) {
  claim succeeds == is_stood_down(old db, id, old tx.user_id)
  claim if succeeds { db.confirmations.row((id, old tx.user_id)) is not none }

  // Confirming one call-off doesn't hide the warning about another.
  claim every key: (Text, Text) {
    if key.0 != id { db.confirmations.row(key) == (old db).confirmations.row(key) }
  }

  access.check_may_confirm(db, tx, id)
  if db.has_confirmed(id, tx.user_id) { return }
  db.confirmations.put((id, tx.user_id), tx.now)
  db.add_to_history(edit tx, id, :confirmed)
}

// The openings that this person is told to leave alone at the top of every screen.
export query my_warnings(user: User, db: State, now: Now) -> List<Entry> {
  claim succeeds

  // Nobody is warned off an opening that's still on, or one whose crew they aren't on.
  claim if succeeds {
    every entry in result {
      entry.status is :called_off and is_stood_down(db, entry.id, user.id)
    }
  }

  claim if succeeds {
    every id: Text {
      result.any(entry => entry.id == id) == needs_warning(db, id, user.id, now)
    }
  }

  // Whatever else they hold, they're warned until they confirm. If the tenant paid, they're also
  // warned whenever they might be at the lock.
  claim if succeeds {
    every id: Text {
      if is_stood_down(db, id, user.id)
          and (db.confirmations.row((id, user.id)) is none or is_paid_and_due(db, id, now)) {
        result.any(entry => entry.id == id)
      }
    }
  }

  // A phone shows only the first few. So a call-off that they may not know of, for a lock that they
  // might yet cut, never comes after one of any other kind.
  claim if succeeds {
    every i in 1..result.size {
      if is_news(db, result[i].id, user.id, now) { is_news(db, result[i - 1].id, user.id, now) }
    }
  }

  warnings = warnings_for(db, user.id, now).map(id => Entry(db, id, user, now))
  warnings.sorted_by(it => (is_over(db, it.id, now), db.has_confirmed(it.id, user.id), it.starts))
}

fn warnings_for(db: State, person_id: Text, now: Moment) -> List<Text> {
  claim every id: Text { result.has(id) == needs_warning(db, id, person_id, now) }

  called_off = db.openings.all_with_key(it => it.stood_down, person_id).keys()
  called_off.filter(id => {
    not db.has_confirmed(id, person_id)
      or (is_imminent(db, id, now) and not is_superseded(db, id, person_id, now))
  })
}

// Someone who confirmed a week ago may have forgotten by the day.
fn is_imminent(db: State, id: Str, now: Moment) -> Bool {
  db.openings.get(id) is some(saved) and saved.posting.starts - 24h <= now < saved.posting.closes
}

// Telling someone to leave alone the lock that they're due to cut would teach them to ignore
// warnings. But if the tenant paid, the new opening may be the mistake.
fn is_superseded(db: State, id: Text, person_id: Text, now: Moment) -> Bool {
  claim result
    == (db.openings.row(id) is some(stored)
      and stored.called_off is not some(:paid)
      and is_due_to_open(db, stored, person_id, now))

  saved = db.openings.get(id) else return false
  if saved.called_off is some(:paid) { return false }
  unit = unit_key(saved.posting.unit)
  db.upcoming(now).any(other_id => {
    db.openings.get(other_id) is some(other)
      and other.called_off is none
      and other.crew.place_of(person_id) is not none
      and other.posting.site_id == saved.posting.site_id
      and unit_key(other.posting.unit).is_surely(unit)
  })
}

fn is_over(db: State, id: Str, now: Moment) -> Bool {
  db.openings.get(id) is some(saved) and saved.posting.closes <= now
}

// ## What the claims mean

// The opening is called off, and they're on its crew.
spec fn is_stood_down(db: State, id: Text, person_id: Text) -> Bool {
  db.openings.row(id) is some(saved)
    and saved.called_off is not none
    and is_on_crew(saved, person_id)
}

spec fn is_on_crew(saved: Opening, person_id: Text) -> Bool {
  saved.crew.cutter == person_id
    or saved.crew.recorder == person_id
    or saved.crew.witness == person_id
}

// However long ago it was called off, each of its crew is warned until they've confirmed. They're
// also warned from 24 hours before its time until its day is over, unless they're due to open that
// unit after all, and the tenant didn't pay.
spec fn needs_warning(db: State, id: Text, person_id: Text, now: Moment) -> Bool {
  saved = db.openings.row(id) else return false
  is_left_out = saved.called_off is not some(:paid) and is_due_to_open(db, saved, person_id, now)
  is_stood_down(db, id, person_id)
    and (db.confirmations.row((id, person_id)) is none
      or (saved.posting.starts - 24h <= now < saved.posting.closes and not is_left_out))
}

// They hold a place on an opening for the same unit at the same site, which is still on, or is
// opened and hasn't reached its midnight.
spec fn is_due_to_open(db: State, saved: Opening, person_id: Text, now: Moment) -> Bool {
  any other_id: Text {
    db.openings.row(other_id) is some(other)
      and other.called_off is none
      and now < other.posting.closes
      and is_on_crew(other, person_id)
      and other.posting.site_id == saved.posting.site_id
      and unit_key(other.posting.unit).is_surely(unit_key(saved.posting.unit))
  }
}

spec fn is_paid_and_due(db: State, id: Text, now: Moment) -> Bool {
  db.openings.row(id) is some(saved)
    and saved.called_off is some(:paid)
    and saved.posting.starts - 24h <= now < saved.posting.closes
}

spec fn is_news(db: State, id: Text, person_id: Text, now: Moment) -> Bool {
  db.openings.row(id) is some(saved)
    and now < saved.posting.closes
    and db.confirmations.row((id, person_id)) is none
}
