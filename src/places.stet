// Taking a place on an opening, and leaving one. Mutations run one at a time, so of two people who
// reach for a place, the second finds it taken.
import calls
import server/backend { Tx }
import ../share/labels { unit_phrase }
import ../share/terms { Place }
import ./access
import ./crew_mail
import ./opening { Opening, Refusal }
import ./roles
import ./state { State }

export mutation sign_up(edit db: State, edit tx: Tx, id: Text, place: Place) {
  claim succeeds == may_have(old db, old tx, id, place)

  // Whoever is refused keeps all that they held, on this opening and on every other.
  claim if fails { identical(db, old db) }

  // Otherwise they have this place, any other that they had here is empty, and no more has changed.
  claim if succeeds { has_moved_to(old db, db, id, place, old tx.user_id) }
  claim every other_id: Text {
    if other_id != id { db.openings.row(other_id) == (old db).openings.row(other_id) }
  }

  fill(edit db, edit tx, id, place)
}

// Takes the witness's place on each of a trip's openings, or on none if any of them is refused.
export mutation witness_all(edit db: State, edit tx: Tx, ids: List<Text>) {
  claim succeeds == ids.all(id => may_witness_too(old db, old tx, id))
  claim if fails { identical(db, old db) }
  claim if succeeds {
    every id in ids { saved_holder(db, id, :witness) == old tx.user_id }
  }

  // Nobody loses a place, not even the caller, and no place is filled but those.
  claim only_adds_witness(old db, db, ids, old tx.user_id)
  claim only_crews_differ(old db, db)

  // Every opening is checked before any is edited.
  for id in ids {
    saved = access.find_opening(db, id)
    if saved.crew.place_of(tx.user_id) is some(held) and held is not :witness {
      fail calls.invalid(
        "You're already the {held.noun} for {unit_phrase(saved.posting.unit)}. {none_taken}"
      )
    }

    _ = signed_up(db, tx, id, :witness) catch refusal {
      fail calls.invalid("{refusal.message} {none_taken}")
    }
  }

  for id in ids { fill(edit db, edit tx, id, :witness) }
}

const none_taken = "None of your places have changed."

fn fill(edit db: State, edit tx: Tx, id: Str, place: Place) {
  held = access.find_opening(db, id).crew.place_of(tx.user_id)
  filled = signed_up(db, tx, id, place)
  if held == place { return }
  db.openings.put(id, filled)
  db.add_to_history(
    edit tx,
    id,
    if held is some(left) { :moved(left, place) } else { :signed_up(place) },
  )
}

// Returns the opening as it would be with the caller in that place, or fails and says why not.
fn signed_up(db: State, tx: Tx, id: Str, place: Place) -> Opening {
  var saved = access.opening_to_change(db, id, tx.now)
  if saved.crew.holder(place) == tx.user_id { return saved }
  if saved.sign_up(place, tx.user_id, db.workplace(tx.user_id), tx.now) is some(refusal) {
    fail calls.invalid(explanation(db, saved, place, refusal) + what_is_kept(saved, tx.user_id))
  }

  saved
}

// This names the place and its holder, so that a screen that's out of date can't empty the wrong
// one.
export mutation vacate(edit db: State, edit tx: Tx, id: Text, place: Place, holder_id: Text) {
  claim succeeds
    == ((holder_id == old tx.user_id or roles.is_manager(old tx.role))
      and is_still_on(old db, id, old tx.now)
      and saved_holder(old db, id, place) == holder_id)
  claim if succeeds { saved_holder(db, id, place) is none }
  claim every other_id: Text {
    every other: Place {
      if other_id != id or other != place {
        saved_holder(db, other_id, other) == saved_holder(old db, other_id, other)
      }
    }
  }

  access.check_may_vacate(tx, holder_id)
  empty_place(edit db, edit tx, id, place, holder_id)
}

// Empties the places that someone can no longer fill, once they've left or moved to another site. A
// witness who moves stays on an opening that has begun, since they may already have worked it.
// Someone who has left doesn't, since a call-off couldn't reach them.
pub fn release_unfit(edit db: State, edit tx: Tx, person_id: Str, has_left: Bool) {
  claim if succeeds {
    every id: Text {
      db.openings.row(id) == once_released(old db, id, person_id, has_left, old tx.now)
    }
  }

  claim only_crews_differ(old db, db)

  access.check_may_vacate(tx, person_id)
  ids = db.upcoming(tx.now)
  for done, id in ids {
    invariant every other_id: Text {
      if ids[..done].has(other_id) {
        db.openings.row(other_id)
          == once_released(old db, other_id, person_id, has_left, old tx.now)
      } else {
        db.openings.row(other_id) == (old db).openings.row(other_id)
      }
    }

    saved = access.find_opening(db, id)
    place = saved.crew.place_of(person_id) else continue
    is_unfit_witness =
      place is :witness and saved.witness_refusal(db.workplace(person_id)) is not none
    must_leave = has_left or (is_unfit_witness and tx.now < saved.posting.starts)
    if must_leave and saved.is_on(tx.now) { empty_place(edit db, edit tx, id, place, person_id) }
  }
}

fn empty_place(edit db: State, edit tx: Tx, id: Str, place: Place, holder_id: Str) {
  claim if succeeds {
    (old db).openings.row(id) is some(earlier)
      and db.openings.row(id) == some(Opening { ..earlier, crew: earlier.crew.without(holder_id) })
      and db.openings.differs_only_at((old db).openings, id)
  }

  var saved = access.opening_to_change(db, id, tx.now)
  if saved.crew.holder(place) != holder_id {
    fail calls.invalid("That place has changed since you saw it, so it was left as it is.")
  }

  saved.crew = saved.crew.without(holder_id)
  db.openings.put(id, saved)
  if holder_id == tx.user_id {
    db.add_to_history(edit tx, id, :gave_up(place))
  } else {
    db.add_to_history(edit tx, id, :took_off(place, holder_id))
    crew_mail.tell(edit tx, holder_id, id, :taken_off)
  }
}

fn explanation(db: State, saved: Opening, place: Place, refusal: Refusal) -> Text {
  match refusal {
    :called_off | :opened | :past => access.why_closed(db, saved)
    :works_here => "The witness has to work at another site, and you work at this one."
    :has_no_site => "The witness has to work at another site, and you have no site yet."
    :taken => {
      holder = db.name_of(saved.crew.holder(place) else "")
      "{holder} got there first, and is the {place.noun} for {unit_phrase(saved.posting.unit)}."
    }
  }
}

fn what_is_kept(saved: Opening, person_id: Str) -> Text {
  if saved.crew.place_of(person_id) is some(held) { " You're still the {held.noun}." } else { "" }
}

// ## What the claims mean
// These read the saved rows for themselves, so that they can't share a mistake with the code.
// The exception is `Crew.without`, which has a claim of its own.

spec fn saved_holder(db: State, id: Text, place: Place) -> Text? {
  crew = (try db.openings.row(id)).crew
  match place {
    :cutter => crew.cutter
    :recorder => crew.recorder
    :witness => crew.witness
  }
}

spec fn is_still_on(db: State, id: Text, now: Moment) -> Bool {
  db.openings.row(id) is some(saved)
    and saved.called_off is none
    and saved.opened is none
    and now < saved.posting.closes
}

spec fn works_elsewhere(db: State, person_id: Str, saved: Opening) -> Bool {
  db.people.row(person_id)?.site_id is some(site_id) and site_id != saved.posting.site_id
}

// The opening is still on, and the place is already the caller's, or is empty and they're fit
// for it.
spec fn may_have(db: State, tx: Tx, id: Text, place: Place) -> Bool {
  saved = db.openings.row(id) else return false
  if not is_still_on(db, id, tx.now) { return false }
  if saved_holder(db, id, place) is some(holder) { return holder == tx.user_id }
  place is not :witness or works_elsewhere(db, tx.user_id, saved)
}

// A trip never moves someone out of a place that they hold.
spec fn may_witness_too(db: State, tx: Tx, id: Text) -> Bool {
  may_have(db, tx, id, :witness)
    and saved_holder(db, id, :cutter) != tx.user_id
    and saved_holder(db, id, :recorder) != tx.user_id
}

spec fn only_adds_witness(before: State, after: State, ids: [Text], person_id: Text) -> Bool {
  every id: Text {
    saved_holder(after, id, :cutter) == saved_holder(before, id, :cutter)
      and saved_holder(after, id, :recorder) == saved_holder(before, id, :recorder)
      and (saved_holder(after, id, :witness) == saved_holder(before, id, :witness)
        or (ids.has(id)
          and saved_holder(before, id, :witness) is none
          and saved_holder(after, id, :witness) == person_id))
  }
}

spec fn has_moved_to(before: State, after: State, id: Text, place: Place, person_id: Text) -> Bool {
  every other: Place {
    if other == place {
      saved_holder(after, id, other) == person_id
    } else if saved_holder(before, id, other) == person_id {
      saved_holder(after, id, other) is none
    } else {
      saved_holder(after, id, other) == saved_holder(before, id, other)
    }
  }
}

// What an opening has to be after someone has left, or has been given a site.
spec fn once_released(
  db: State,
  id: Text,
  person_id: Str,
  has_left: Bool,
  now: Moment,
) -> Opening? {
  saved = try db.openings.row(id)
  is_due_to_witness = saved.crew.witness == person_id and now < saved.posting.starts
  must_leave = has_left or (is_due_to_witness and not works_elsewhere(db, person_id, saved))
  if must_leave and is_still_on(db, id, now) {
    Opening { ..saved, crew: saved.crew.without(person_id) }
  } else {
    saved
  }
}

spec fn only_crews_differ(before: State, after: State) -> Bool {
  every id: Text {
    after.openings.row(id)?.posting == before.openings.row(id)?.posting
      and after.openings.row(id)?.called_off == before.openings.row(id)?.called_off
      and after.openings.row(id)?.opened == before.openings.row(id)?.opened
  }
}
