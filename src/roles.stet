// Each account has one role, which is saved as its rank (`user.role`). An export that takes `Staff`
// in place of `User` refuses anyone but a production manager.

pub type Role = coordinator | manager

// The gap is for roles that are added later, since a saved rank can't change its meaning.
pub table Role.rank(self) -> Int {
  :coordinator => 0
  :manager     => 5
}

pub fn is_manager(rank: Int) -> Bool { rank >= Role.manager.rank() }

// Every rule about what only a production manager may do rests on this.
claim every role: Role { is_manager(role.rank()) == (role is :manager) }

pub fn with_rank(rank: Int) -> Role {
  if is_manager(rank) { :manager } else { :coordinator }
}
