// Who may do what. Queries and mutations ask here, and don't test the user themselves.
import calls
import ./opening { Opening }
import ./roles
import ./state { State }

// `deed` ends the sentence "Only a manager can…".
pub fn check_manager(rank: Int, deed: Str) {
  if not roles.is_manager(rank) { fail calls.forbidden("Only a manager can {deed}.") }
}

// Everyone who is signed in may see every opening.
pub fn find_opening(db: State, id: Str) -> Opening {
  db.openings.get(id) else fail calls.not_found("There's no such opening.")
}
