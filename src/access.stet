// Who may do what. Queries and mutations ask here, and don't test the user themselves.
import calls
import ./roles { Role }

// `deed` ends the sentence "Only a manager can…".
pub fn check_manager(rank: Int, deed: Str) {
  if rank < Role.admin.rank() { fail calls.forbidden("Only a manager can {deed}.") }
}
