// Each account has one role, which is saved as its rank (`user.role`). A higher rank doesn't
// include a lower one, so access.stet says what each may do. Only an admin counts as `Staff`.

// Whoever joins by themselves is a newcomer, until an admin lets them in.
pub type Role = newcomer | writer | editor | admin

// The gap is for roles that are added later, since a saved rank can't change its meaning.
pub table Role.rank(self) -> Int {
  :newcomer => 0
  :writer   => 1
  :editor   => 2
  :admin    => 5
}

pub table with_rank(rank: Int) -> Role {
  1    => :writer
  2    => :editor
  5    => :admin
  else => :newcomer
}

claim every role: Role { with_rank(role.rank()) == role }
