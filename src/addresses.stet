// The addresses that people sign in with, which is how writers tell who a partner is.
import server/members { Members }
import ./state { State }

pub fn of(db: State, user_id: Str) -> Text {
  claim db.addresses.row(user_id) == result

  db.addresses.get(user_id) else panic("every account has an address")
}

// Call this in any change that adds an account.
pub fn save(edit db: State, accounts: Members, user_id: Str) {
  member = accounts.get(user_id) else panic("everyone with a name has an account")
  db.addresses.put(user_id, member.name)
}
