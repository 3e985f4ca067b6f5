// Says where a set stands, and has the buttons for what this person can do about it.
import calls
import widgets/dialog
import widgets/relative_time { RelativeTime }
import ../../share/names { on_screen }
import ../../src/drafts
import ../../src/invitations
import ../../src/sets { ShownSet }
import ./decision { DecisionButtons }

pub view NextStep(set: ShownSet) {
  (headline, detail) = standing(set)

  <div class="card next-step" tabindex="-1">
    <div class="stack headline" role="status">
      <p class="kicker"><RelativeTime at={set.moved_at} is_past={true}/></p>
      <h2>{headline}</h2>
      if set.is_sent_back { <p><span class="badge warning">"Sent back"</span></p> }
      <p>{detail}</p>
      for at, notice in set.disabled_notices key at { <p class="alert warning">{notice}</p> }
      if set.terms.stage is :submitted and set.side is not :editor {
        <EditorNeeded set_id={set.terms.id}/>
      }
      for at, note in set.notes key at {
        <blockquote>
          <p class="brief">{note}</p><small class="muted">"— The editor"</small>
        </blockquote>
      }
    </div>
    <div class="row">
      <InvitationButtons set={set}/>
      <DraftButtons set={set}/>
      if set.moves.has(:decide) {
        <DecisionButtons terms={set.terms} disabled_notices={set.disabled_notices}/>
      }
    </div>
  </div>
}

view EditorNeeded(set_id: Text) {
  live is_needed = Server.sets.needs_editor(set_id)

  if @is_needed == true {
    <p class="alert warning">
      "This set needs another editor, one who didn't write it. An admin can make one under People."
    </p>
  }
}

fn standing(set: ShownSet) -> (Text, Text) {
  (partner, is_inviter) = (on_screen(set.blue.name), set.side is :inviter)
  unread = "Neither of you was shown the other's answers."
  match set.terms.stage {
    :invited if is_inviter => (
      "Waiting for {partner} to reply",
      "You'll both be able to read these answers if they accept.",
    )
    :invited => (
      "{partner} has invited you",
      "Accept, and you can both read these answers. Nothing goes to the editor until you've both signed.",
    )
    :declined => (if is_inviter { "{partner} declined" } else { "You declined" }, unread)
    :withdrawn => (
      if is_inviter {
        "You withdrew this invitation"
      } else {
        "{partner} withdrew this invitation"
      },
      unread,
    )
    :lapsed => (
      "This invitation has lapsed",
      "One of its answers was edited, removed or used in another set. {unread}",
    )
    :drafting if set.side is :editor => (
      "With its writers",
      "This is the set as it was sent back. It returns to the desk when both have signed it again.",
    )
    :drafting if set.yellow.has_signed => (
      "Waiting for {partner} to sign",
      "You've signed. The set goes to the editor as soon as they do.",
    )
    :drafting if set.blue.has_signed => (
      "{partner} has signed",
      "Sign too, and the set goes to the editor with both your names on it.",
    )
    :drafting if set.is_sent_back => (
      "The editor has sent this set back",
      "Revise it, or keep it as it is. It returns to the editor when you've both signed it again.",
    )
    :drafting => (
      "You're working together",
      "Read the set over. It goes to the editor when you've both signed it.",
    )
    :dissolved => ("This set was broken up", "One of you left it, so its answers are free again.")
    :submitted if set.side is :editor => ("Ready for your decision", "Both writers have signed it.")
    :submitted => ("With the editor", "You've both signed it. The decision will appear here.")
    :accepted => ("Accepted for the paper", "These answers belong to this puzzle now.")
    :passed => ("The editor passed on this set", "Its answers are free to use in another.")
  }
}

view InvitationButtons(set: ShownSet) {
  if set.moves.has(:accept) {
    <button class="primary" on.click={await Server.invitations.accept(set.terms.id)}>
      "Accept invitation"
    </button>
  }
  if set.moves.has(:decline) {
    <button on.click={await Server.invitations.decline(set.terms.id)}>"Decline"</button>
  }
  if set.moves.has(:withdraw) {
    <button on.click={await Server.invitations.withdraw(set.terms.id)}>
      "Withdraw invitation"
    </button>
  }
}

view DraftButtons(set: ShownSet) {
  live leaving = calls.deciding_on(set.leaving)
  live signing = calls.deciding_on(set.signing)

  fn leave() {
    detail = "That ends it for {on_screen(set.blue.name)} too, and frees all of its answers."
    if await dialog.confirm(
      "Leave this set?",
      detail: detail,
      accept: "Leave",
      is_destructive: true,
    ) {
      await Server.drafts.leave(@leaving.seen)
    }
  }

  if set.moves.has(:sign) and not set.yellow.has_signed {
    <button class="primary" on.click={await Server.drafts.sign(@signing.seen)}>
      if set.blue.has_signed { "Sign and send to the editor" } else { "Sign the set" }
    </button>
  }
  if set.moves.has(:leave) { <button on.click={await leave()}>"Leave this set"</button> }
}
