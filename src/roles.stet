// Each account has one role, which is saved as its rank (`user.role`). Whoever joins by themselves
// is a newcomer. An export that takes `Staff` in place of `User` is for the lab head alone.
pub type Role = newcomer | technician | lab_head

// The gap is for roles that are added later, since a saved rank can't change its meaning.
pub table Role.rank(self) -> Int {
  :newcomer   => 0
  :technician => 1
  :lab_head   => 5
}

// The proofs go by these ranks. The library gives 0 to whoever joins, and to a visitor.
claim Role.newcomer.rank() == 0 and 0 < Role.technician.rank() < Role.lab_head.rank()

pub fn with_rank(rank: Int) -> Role {
  Role.all.filter(role => role.rank() <= rank).max_by(role => role.rank()) else :newcomer
}
