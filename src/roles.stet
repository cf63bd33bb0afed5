// Each account has one role, which is saved as its rank (`user.role`).

pub type Role = employee | manager

// The gap is for roles that are added later, since a saved rank can't change its meaning.
pub table Role.rank(self) -> Int {
  :employee => 0
  :manager  => 5
}

pub fn is_manager(rank: Int) -> Bool {
  // The rules and the mutations both call this, so only these claims would notice a mistake in it.
  claim if rank == Role.manager.rank() { result }
  claim if rank == Role.employee.rank() { not result }

  rank >= Role.manager.rank()
}

pub fn with_rank(rank: Int) -> Role {
  if is_manager(rank) { :manager } else { :employee }
}
