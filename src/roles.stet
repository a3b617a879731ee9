// Each account has one role, which is saved as its rank (`user.role`). An export that takes `Staff`
// in place of `User` refuses all but the secretary. access.stet says what each role may do.

// Someone who joins by themselves is waiting until the secretary lets them in.
pub table Role | label: Str {
  waiting      | "Waiting to be let in"
  singer       | "Singer"
  conductor    | "Conductor"
  secretary    | "Secretary"
}

// The gap is for later roles, since a saved rank can't change its meaning.
pub table Role.rank(self) -> Int {
  :waiting   => 0
  :singer    => 1
  :conductor => 2
  :secretary => 5
}

pub fn with_rank(rank: Int) -> Role {
  claim every role: Role {
    if rank == role.rank() { result == role }
  }

  match rank {
    1 => :singer
    2 => :conductor
    5 => :secretary
    else => :waiting
  }
}
