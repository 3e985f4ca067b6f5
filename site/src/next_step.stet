// Says where a set stands, and has the buttons for what this person can do about it.
import widgets/relative_time { RelativeTime }
import ../../src/invitations
import ../../src/sets { ShownSet }

pub view NextStep(set: ShownSet) {
  (headline, detail) = standing(set)

  <div class="card next-step" tabindex="-1">
    <div class="stack headline" role="status">
      <p class="kicker"><RelativeTime at={set.moved_at} is_past={true}/></p>
      <h2>{headline}</h2>
      <p>{detail}</p>
    </div>
    <div class="row"><InvitationButtons set={set}/></div>
  </div>
}

fn standing(set: ShownSet) -> (Text, Text) {
  (partner, is_inviter) = (set.blue.name, set.side is :inviter)
  unread = "Neither of you was shown the other's answers."
  match set.stage {
    :invited if is_inviter => (
      "Waiting for {partner} to reply",
      "You'll both be able to read these answers if they accept.",
    )
    :invited => (
      "{partner} has invited you",
      "Accept, and you can both read these answers. Nothing goes to the editor until you've both signed.",
    )
    :declined => (if is_inviter { "{partner} declined" } else { "You declined" }, unread)
    :withdrawn => (
      if is_inviter {
        "You withdrew this invitation"
      } else {
        "{partner} withdrew this invitation"
      },
      unread,
    )
    :lapsed => (
      "This invitation has lapsed",
      "One of its answers was edited, removed or used in another set. {unread}",
    )
    else => ("You're working together", "You can both read these answers.")
  }
}

view InvitationButtons(set: ShownSet) {
  if set.moves.has(:accept) {
    <button class="primary" on.click={await Server.invitations.accept(set.id)}>
      "Accept invitation"
    </button>
  }
  if set.moves.has(:decline) {
    <button on.click={await Server.invitations.decline(set.id)}>"Decline"</button>
  }
  if set.moves.has(:withdraw) {
    <button on.click={await Server.invitations.withdraw(set.id)}>"Withdraw invitation"</button>
  }
}
