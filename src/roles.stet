// Each account has one role, which is saved as its rank (`user.role`). An export that takes `Staff`
// in place of `User` is for the front desk, which means receptionists and owners.

pub table Role | label: Str {
  stylist      | "Stylist"
  receptionist | "Receptionist"
  owner        | "Owner"
}

// The gap leaves room for more roles, since a saved rank can't change its meaning.
pub table Role.rank(self) -> Int {
  :stylist      => 0
  :receptionist => 1
  :owner        => 5
}

// The rules and the code both go by rank, so only this would notice two roles with the same one.
claim Role.stylist.rank() < Role.receptionist.rank() < Role.owner.rank()

pub fn with_rank(rank: Int) -> Role {
  Role.all.filter(role => role.rank() <= rank).max_by(role => role.rank()) else :stylist
}
