// Each account has one role, which is saved as its rank (`user.role`). An export that takes `Staff`
// in place of `User` refuses anyone who isn't a coach.
import calls

pub type Role = runner | coach | head_coach

// The gap is for roles that are added later, since a saved rank can't change its meaning.
pub table Role.rank(self) -> Int {
  :runner     => 0
  :coach      => 1
  :head_coach => 5
}

// The page has no ranks, and tells a step up from the order of the cases.
claim every a: Role {
  every b: Role { (Int(a) < Int(b)) == (a.rank() < b.rank()) }
}

pub fn with_rank(rank: Int) -> Role {
  Role.all.filter(role => role.rank() <= rank).max_by(role => role.rank()) else :runner
}

pub fn is_coach(rank: Int) -> Bool { rank >= Role.coach.rank() }

// The rules and the code both call is_coach, so the rules wouldn't notice a mistake in it.
claim every role: Role { is_coach(role.rank()) == (role != :runner) }

pub fn check_may_give_roles(rank: Int) {
  if rank < Role.head_coach.rank() {
    fail calls.forbidden("Only a head coach can give out roles.")
  }
}
