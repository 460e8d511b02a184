// Each account has one role, which is saved as its rank (`user.role`). An export that takes `Staff`
// in place of `User` refuses anyone whose rank is below a cataloger's.

pub type Role = collector | cataloger | admin

// These numbers are saved with the accounts, so none of them can change.
pub table Role.rank(self) -> Int {
  :collector => 0
  :cataloger => 1
  :admin     => 5
}

pub fn with_rank(rank: Int) -> Role {
  Role.all.filter(role => role.rank() <= rank).max_by(role => role.rank()) else :collector
}
