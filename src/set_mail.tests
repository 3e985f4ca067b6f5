import server/scenarios { Checkpoint, checkpoint, wait }
import ./invitations
import ./main { play }
import ./people
import ./scenes/accounts { account_id }
import ./scenes/newsroom { room_with_four_pies, room_with_leftovers }
import ./scenes/steps { leave, sign }

// The first line of each mail that someone has been sent.
fn mail_to(address: Str, since: Checkpoint) -> List<Text> {
  since.outgoing_calls("MAIL {address}").map(call => Text(call.body.lines()[0]))
}

test "each step is mailed to whoever has to know, without any answers" with scenarios {
  play(() => {
    room = room_with_leftovers()
    since = checkpoint()
    id = room.invite(room.ann, "Bo")
    wait(1m)
    room.bo.send(Server.invitations.accept(id))
    for _ in 0..2 { sign(room.ann, id) }
    wait(1m)
    sign(room.bo, id)
    room.decide(id, :accept)
    wait(1m)

    decided = "The editor has decided on your set."
    expect mail_to("Ann@example.com", since) == ["Your invitation was accepted.", decided]
    expect mail_to("Bo@example.com", since)
      == ["You're invited to make a puzzle.", "Your partner has signed.", decided]
    expect mail_to("admin@example.com", since) == ["A set is waiting on the desk."]
    for at, call in since.outgoing_calls("MAIL Bo@example.com") {
      sender = if at == 0 { "From Ann@example.com (Ann)\n" } else { "" }
      expect call.body.lines()[1..].join("\n")
        == "\n{sender}Desserts, by Ann and Bo\nhttps://app.example/sets/{id}"
    }
  })
}

test "a writer hears that their partner has left, and nothing of a call that was refused"
    with scenarios {
  play(() => {
    room = room_with_leftovers()
    id = room.draft()
    wait(1m)
    since = checkpoint()
    leave(room.bo, id)
    expect leave(room.bo, id) fails _
    wait(1m)
    expect mail_to("Ann@example.com", since) == ["Your partner has left your set."]
      and mail_to("Bo@example.com", since).is_empty()
  })
}

test "a disabled writer isn't mailed, even once they're enabled again" with scenarios {
  play(() => {
    room = room_with_four_pies(apple_clue: "")
    id = room.submission()
    wait(1m)
    since = checkpoint()
    room.editor.send(room.disabling("bo"))
    room.decide(id, :accept)
    wait(1m)
    expect mail_to("ann@school.example", since) == ["The editor has decided on your set."]
    expect mail_to("bo@school.example", since).is_empty()

    room.editor.send(room.disabling("bo", is_disabled: false))
    wait(24h)
    expect since.outgoing_calls("MAIL").size == 1
  })
}

test "an editor isn't mailed that their own set is on the desk" with scenarios {
  play(() => {
    room = room_with_four_pies(apple_clue: "")
    room.editor.send(Server.people.set_role(account_id(room.editor, "ann@school.example"), :editor))
    id = room.draft()
    sign(room.ann, id)
    wait(1m)
    since = checkpoint()
    sign(room.bo, id)
    wait(1m)
    expect mail_to("admin@example.com", since) == ["A set is waiting on the desk."]
    expect mail_to("ann@school.example", since).is_empty()
  })
}
