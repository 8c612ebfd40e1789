// Each account has one role, which is saved as its rank (`user.role`). A higher role doesn't
// include a lower one, so access.stet says what each may do. Only coordinators count as `Staff`.

pub type Role = collector | outreach_worker | coordinator

// The gap is for roles that are added later, since a saved rank can't change its meaning.
pub table Role.rank(self) -> Int {
  :collector       => 0
  :outreach_worker => 1
  :coordinator     => 5
}

pub fn with_rank(rank: Int) -> Role {
  claim every role: Role {
    if rank == role.rank() { result == role }
  }

  if rank >= Role.coordinator.rank() { return :coordinator }
  if rank >= Role.outreach_worker.rank() { :outreach_worker } else { :collector }
}
