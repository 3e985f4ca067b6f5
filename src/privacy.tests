// privacy.stet proves what a query reads. These scenes also cover the writes and the fingerprints.
// Each is played twice, with a different answer of Bo's, and fails if an outsider can tell which.
import server/scenarios
import server/two_worlds
import ./answers { Words }
import ./drafts
import ./invitations
import ./main { play }
import ./revisions
import ./scenes/newsroom { room_with_leftovers }
import ./scenes/secrets { add_secret, try_writes }
import ./scenes/steps { answer_id, id_in, leave, seen_by, sign, stage_of }

test "an invitation that was declined gives nothing away" with scenarios {
  set_time_limit(5m)
  two_worlds.run(play, worlds => {
    room = room_with_leftovers()
    add_secret(edit worlds, room, [room.ann, room.editor])
    id = room.invite(room.bo, "Ann")
    room.ann.send(Server.invitations.decline(id))
    try_writes([room.ann, room.editor], room.bo, id)
  })
}

test "an invitation that was withdrawn gives nothing away" with scenarios {
  set_time_limit(5m)
  two_worlds.run(play, worlds => {
    room = room_with_leftovers()
    add_secret(edit worlds, room, [room.ann, room.editor])
    id = room.invite(room.ann, "Bo")
    room.ann.send(Server.invitations.withdraw(id))
    try_writes([room.ann, room.editor], room.bo, id)
  })
}

test "an invitation that lapsed gives nothing away, though another writer now reads it"
    with scenarios {
  set_time_limit(5m)
  two_worlds.run(play, worlds => {
    room = room_with_leftovers()
    cy = room.writer("Cy", ["Plum pudding", "Apple pie"])
    add_secret(edit worlds, room, [room.ann, room.editor])
    id = room.invite(room.ann, "Bo")
    room.bo.send(Server.invitations.accept(room.invite(cy, "Bo")))
    expect stage_of(room.ann, id) is :lapsed
    try_writes([room.ann, room.editor], room.bo, id)
  })
}

// Ann could have read it in the draft, but doesn't look until it has gone.
test "a dropped pair is hidden from the editor, and no longer shown to the partner" with scenarios {
  set_time_limit(5m)
  two_worlds.run(play, worlds => {
    room = room_with_leftovers()
    add_secret(edit worlds, room, [room.ann, room.editor])
    id = room.draft()
    its_pair = answer_id(room.ann, room.theme, "Cutie pie")
    room.bo.send(Server.drafts.drop_pair(seen_by(room.bo, id), its_pair))
    room.sign_both(id)
    try_writes([room.ann, room.editor], room.bo, id)
  })
}

test "an editor can't read a draft that has one signature" with scenarios {
  set_time_limit(5m)
  two_worlds.run(play, worlds => {
    room = room_with_leftovers()
    add_secret(edit worlds, room, [room.editor])
    id = room.draft()
    sign(room.bo, id)
    try_writes([room.editor], room.bo, id)
  })
}

test "an editor can't read a set once a writer has left it" with scenarios {
  set_time_limit(5m)
  two_worlds.run(play, worlds => {
    room = room_with_leftovers()
    add_secret(edit worlds, room, [room.editor])
    id = room.submission()
    leave(room.ann, id)
    try_writes([room.editor], room.bo, id)
  })
}

test "an editor can't tell how a set that was sent back is being revised" with scenarios {
  set_time_limit(5m)
  two_worlds.run(play, worlds => {
    room = room_with_leftovers()
    id = room.submission()
    room.send_back(id)
    humble = id_in(room.bo, id, "Humble pie")
    _ = worlds.secretly_either(
      owner: room.bo,
      outsiders: [room.editor],
      () => room.bo.post_call(Server.revisions.swap_typed(id, humble, Words {
        text: "Cherry pie",
        clue: "",
      })),
      () => room.bo.post_call(Server.revisions.swap_typed(id, humble, Words {
        text: "Banana pie",
        clue: "Yellow",
      })),
    )

    sign(room.bo, id)
    try_writes([room.editor], room.bo, id)
  })
}

// Cy has "Hot fudge" too, and takes it as far as the desk with Di.
test "writers can't tell whether someone else's accepted set has one of their answers"
    with scenarios {
  set_time_limit(5m)
  two_worlds.run(play, worlds => {
    room = room_with_leftovers()
    rivals = room.rivals(["Hot fudge", "Plum pudding"], ["Mince pie", "Tough cookie"])
    (id, cy, di) = (rivals.submission(), rivals.inviter, rivals.invitee)
    add_secret(edit worlds, room, [cy, di])
    _ = room.accepted_set()
    try_writes([cy, di], cy, id)
  })
}
