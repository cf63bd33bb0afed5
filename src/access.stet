// Who may do what. Queries and mutations ask here, and don't test the user themselves.
import calls
import ./roles

// `deed` ends the sentence "Only a manager can…".
pub fn check_manager(rank: Int, deed: Str) {
  if not roles.is_manager(rank) { fail calls.forbidden("Only a manager can {deed}.") }
}
