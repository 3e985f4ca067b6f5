// The school's mail domains.
import email { Email }

// Gives the domain in lower case, or none if the entry isn't one.
pub fn parse(entry: Str) -> Text? { Email.read("anyone@{entry.trim()}")?.domain }
