// Each account has one role, which is saved as its rank (`user.role`). An export that takes `Staff`
// in place of `User` refuses anyone whose rank is below an architect's.
import calls

pub table Role | title: Str {
  engineer     | "Engineer"
  architect    | "Architect"
  admin        | "Admin"
}

// The gap is for roles that are added later, since a saved rank can't change its meaning.
pub table Role.rank(self) -> Int {
  :engineer  => 0
  :architect => 1
  :admin     => 5
}

pub fn with_rank(rank: Int) -> Role {
  Role.all.filter(role => role.rank() <= rank).max_by(role => role.rank()) else :engineer
}

// An admin may do all that an architect may.
pub fn is_architect(rank: Int) -> Bool { rank >= Role.architect.rank() }

// Every other claim about architects goes by their rank, and would hold if everyone had it.
pub proof fn an_engineer_is_no_architect(role: Role) {
  claim is_architect(role.rank()) == (role is not :engineer)
  claim not is_architect(0)  // the rank of someone who has just joined
}

pub fn check_at_least(rank: Int, least: Role) {
  if rank < least.rank() { fail calls.forbidden("Only an {least.name} can do that.") }
}
