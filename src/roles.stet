// Each account has one role, which is saved as its rank (`user.role`). Rank decides who may look
// after whose account. It doesn't decide who sees a request: a steward outranks a pastoral visitor,
// but sees only what a member does.
import calls

pub type Role = member | visitor | steward

// The gap is for roles that are added later, since a saved rank can't change its meaning.
pub table Role.rank(self) -> Int {
  :member  => 0
  :visitor => 1
  :steward => 5
}

// The same ranks again, for the proofs alone, so that a slip in `rank` or `is_visitor` can't change
// both the code and its claims.
pub const visitor_rank = 1
pub const steward_rank = 5

pub fn with_rank(rank: Int) -> Role {
  Role.all.filter(role => role.rank() <= rank).max_by(role => role.rank()) else :member
}

pub fn is_visitor(rank: Int) -> Bool { rank == Role.visitor.rank() }

pub fn check_steward(rank: Int) {
  if rank < Role.steward.rank() { fail calls.forbidden("Only a steward can do that.") }
}
