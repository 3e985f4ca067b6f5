// The school's mail domains, and the addresses that they let join without an invitation.
import email { Email }
import ./state { State }

// Gives the domain in lower case, or none if the entry isn't one.
pub fn parse(entry: Str) -> Text? { Email.read("anyone@{entry.trim()}")?.domain }

pub fn allows(db: State, address: Str) -> Bool {
  // The rules and the code share this test, so only its claim would notice a slip in it.
  claim result == any at in 0..address.size {
    address[at] == '@'
      and (every earlier in 0..at { address[earlier] is not ('@' | '+') })
      and db.domains.row(address[at + 1..].lower_ascii()) is not none
  }

  (local_part, some(domain)) = address.cut('@') else return false
  not local_part.has('+') and db.domains.has(domain.lower_ascii())
}
