// Steps for a scene that `two_worlds` plays twice, to see whether an outsider can tell a secret.
import calls
import server/scenarios { TestClient }
import server/two_worlds { Worlds }
import ../answers { Words }
import ../drafts
import ../invitations
import ../messages
import ../people
import ../reset
import ../revisions
import ./newsroom { Newsroom }
import ./steps { seen_by, to_leave, to_sign }

// Gives Bo one answer or another. Both have 8 letters, so they pair with Ann's "Cutie pie".
pub fn add_secret(edit worlds: Worlds, room: Newsroom, outsiders: [TestClient]) {
  _ = worlds.secretly_either(
    owner: room.bo,
    outsiders: outsiders,
    () => room.bo.post_call(Server.answers.add(room.theme, Words { text: "Hot fudge", clue: "" })),
    () => room.bo.post_call(Server.answers.add(room.theme, Words {
      text: "Eye candy!",
      clue: "Looker",
    })),
  )
}

// `two_worlds` can't make up arguments for these writes, but compares their replies if they're
// sent.
pub fn try_writes(outsiders: [TestClient], writer: TestClient, id: Str) {
  seen = seen_by(writer, id)
  var writes: List<calls.ExportCall<()>> = [
    Server.invitations.decline(id),
    Server.invitations.withdraw(id),
    Server.drafts.sign(to_sign(writer, id)),
    Server.messages.send(id, "What was it?"),
    Server.people.withdraw("nobody"),
    Server.people.add_domain("college.example"),
    Server.reset.set_password("a-wrong-code", "a-password"),
  ]

  for answer_id in seen.value.answer_ids {
    writes.push(Server.drafts.drop_pair(seen, answer_id))
    writes.push(Server.revisions.set_clue(id, answer_id, "Looker"))
    writes.push(Server.revisions.swap(id, answer_id, seen.value.answer_ids[0]))
    writes.push(Server.revisions.swap_typed(id, answer_id, Words { text: "Hot fudge", clue: "" }))
  }

  // Leaving would change what the scene is about, unless the set is over already.
  if seen.value.stage.is_final { writes.push(Server.drafts.leave(to_leave(writer, id))) }
  for outsider in outsiders {
    for write in writes { expect outsider.post_call(write).status() < 500 }
  }
}
