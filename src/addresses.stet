// The addresses that people sign in with, which is how writers tell who a partner is.
import server/members { Members }
import ./state { State }

pub fn of(db: State, user_id: Str) -> Text {
  db.addresses.get(user_id) else panic("every account has an address")
}

// Call this in any change that adds or removes an account.
pub fn update(edit db: State, accounts: Members, user_id: Str) {
  match accounts.get(user_id) {
    some(member) => db.addresses.put(user_id, member.name)
    none => db.addresses.remove(user_id)
  }
}
