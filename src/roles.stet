// Each account has one role, which is saved as its rank (`user.role`). An export that takes `Staff`
// in place of `User` refuses anyone whose rank is below a clerk's.
import calls

pub type Role = buyer | clerk | manager | admin

// The gaps are for roles that are added later, since a saved rank can't change its meaning.
pub table Role.rank(self) -> Int {
  :buyer   => 0
  :clerk   => 1
  :manager => 3
  :admin   => 5
}

pub fn with_rank(rank: Int) -> Role {
  Role.all.filter(role => role.rank() <= rank).max_by(role => role.rank()) else :buyer
}

pub fn check_at_least(rank: Int, least: Role) {
  if rank < least.rank() { fail calls.forbidden("You aren't allowed to do that.") }
}

// Every rule about who may do what compares these ranks, and whoever joins by themselves gets 0.
claim 0 == Role.buyer.rank() < Role.clerk.rank() < Role.manager.rank() < Role.admin.rank()
