// What the page for joining says, and what someone is told if their address is refused.
pub fn who_may_join(domains: [Text]) -> Text {
  if domains.is_empty() { return "To join, ask an editor for an invitation." }
  listed = domains.join(" or ")
  "To join, use an address at {listed}, with no + in it. Otherwise, ask an editor for an invitation."
}
