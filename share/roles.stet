// Each account has one role, which is saved as its rank (`user.role`). An export that takes `Staff`
// in place of `User` refuses anyone but a blogger.

pub type Role = reader | blogger

// The gap is for roles that are added later, since a saved rank can't change its meaning.
pub table Role.rank(self) -> Int {
  :reader  => 0
  :blogger => 5
}

pub fn with_rank(rank: Int) -> Role {
  if rank >= Role.blogger.rank() { :blogger } else { :reader }
}

// The other claims tell a blogger by her rank, and would say nothing of readers if they had it too.
pub proof fn readers_rank_lower() { claim Role.reader.rank() < Role.blogger.rank() }
