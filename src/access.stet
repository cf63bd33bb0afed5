// Who may do what. Queries and mutations ask here, and don't test the user themselves.
import calls
import server/backend { Tx, User }
import ../share/labels { unit_phrase, unit_title }
import ../share/terms { Place }
import ./opening { Opening }
import ./roles
import ./sites
import ./state { State }

// `deed` ends the sentence "Only a manager can…".
pub fn check_manager(rank: Int, deed: Str) {
  if not roles.is_manager(rank) { fail calls.forbidden("Only a manager can {deed}.") }
}

// Everyone who is signed in may see every opening.
pub fn find_opening(db: State, id: Str) -> Opening {
  db.openings.get(id) else fail calls.not_found("There's no such opening.")
}

// Nobody may change one that has been called off or opened, or whose day is over.
pub fn opening_to_change(db: State, id: Str, now: Moment) -> Opening {
  saved = find_opening(db, id)
  if not saved.is_on(now) { fail calls.invalid(why_closed(db, saved)) }
  saved
}

pub fn why_closed(db: State, saved: Opening) -> Text {
  if saved.opened is some(opened) {
    when = sites.time_at(db, saved.posting.site_id, opened.at)
    return "{unit_title(saved.posting.unit)} was already opened at {when}."
  }

  if saved.called_off is none {
    return "That opening's day has passed, so it can't be changed."
  }

  "{unit_title(saved.posting.unit)} has been called off. Leave the lock alone."
}

// Whether to offer the buttons that call an opening off and take others off its crew.
pub fn may_manage(user: User, saved: Opening, now: Moment) -> Bool {
  roles.is_manager(user.role) and saved.is_on(now)
}

// Whether to offer "Correct the reason". That lasts past the opening's day.
pub fn may_correct(user: User, saved: Opening) -> Bool {
  roles.is_manager(user.role) and saved.called_off is not none
}

pub fn holds(user: User, saved: Opening, place: Place) -> Bool {
  saved.crew.holder(place) == user.id
}

// Whether to offer "Open the unit". A screen can be five minutes behind the clock, so this comes a
// little before the server would accept it.
pub fn is_about_to_open(db: State, user: User, saved: Opening, now: Moment) -> Bool {
  holds(user, saved, :recorder)
    and db.status_of(saved, now) is :ready
    and saved.posting.starts - 15m <= now
}

// `deed` ends a sentence such as "Only the recorder for unit A1 can…". A manager is no exception.
pub fn check_holds(tx: Tx, saved: Opening, place: Place, deed: Str) {
  if saved.crew.holder(place) != tx.user_id {
    fail calls.forbidden("Only the {place.noun} for {unit_phrase(saved.posting.unit)} can {deed}.")
  }
}

// The unit has to be opened, with the caller in that place.
pub fn check_was_there(db: State, tx: Tx, id: Str, place: Place, deed: Str) {
  saved = find_opening(db, id)
  check_holds(tx, saved, place, deed)
  if saved.opened is none {
    fail calls.invalid(
      "{unit_title(saved.posting.unit)} hasn't been opened, so it can't have a record."
    )
  }
}

pub fn check_may_vacate(tx: Tx, holder_id: Str) {
  if holder_id != tx.user_id { check_manager(tx.role, "take someone else off a crew") }
}

pub fn check_may_confirm(db: State, tx: Tx, id: Str) {
  saved = find_opening(db, id)
  if saved.called_off is none or saved.crew.place_of(tx.user_id) is none {
    fail calls.forbidden("Only the crew of a called-off opening can confirm that.")
  }
}
