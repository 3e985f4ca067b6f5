// Each account has one role, which is saved as its rank (`user.role`). An export that takes `Staff`
// in place of `User` refuses anyone whose rank is below an editor's.
import calls

pub type Role = writer | editor | admin

// Accounts are saved with these numbers, so they can't be changed.
pub table Role.rank(self) -> Int {
  :writer => 0
  :editor => 1
  :admin  => 5
}

// The rules and the code both read those ranks, so only this would notice a slip in them. Someone
// who joins has rank 0.
claim 0 == Role.writer.rank() < Role.editor.rank() < Role.admin.rank()

pub fn with_rank(rank: Int) -> Role {
  Role.all.filter(role => role.rank() <= rank).max_by(role => role.rank()) else :writer
}

pub fn check_at_least(rank: Int, least: Role) {
  if rank < least.rank() { fail calls.forbidden("You aren't allowed to do that.") }
}
