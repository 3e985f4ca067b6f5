import test_tabs { css }
import server/scenarios { becomes_true, wait }
import ./drafts
import ./invitations
import ./main { play }
import ./newsroom { desserts_room, school_room, seen_by, to_leave }

test "two writers talk, and each message is sent once" with scenarios, test_tabs {
  play(() => {
    room = desserts_room()
    id = room.invite(room.ann, "Bo")
    (ann, bo) = (room.ann.open_tab("/sets/{id}"), room.bo.open_tab("/sets/{id}"))
    ann.type("Message", "Fancy it?")
    ann.set_network(:lost_reply(1))
    ann.click("Send")
    expect becomes_true(45s, () => ann.value("Message") == "" and bo.is_visible("Fancy it?"))
    bo.type("Message", "Gladly.")
    bo.click("Send")
    expect bo.texts(css(".message p")) == ["Fancy it?", "Gladly."]
    expect bo.texts(css(".message b")) == ["Ann", "Bo"] and bo.texts(css(".mine p")) == ["Gladly."]
  })
}

test "neither an editor nor a stranger reads or joins a conversation" with scenarios, test_tabs {
  play(() => {
    room = desserts_room()
    id = room.submission()
    room.ann.send(Server.messages.send(id, "The editor will never notice."))
    tab = room.editor.open_tab("/sets/{id}")
    expect not tab.received_text().contains("never notice") and not tab.is_visible("Between you")
    for other in [room.editor, room.writer("Cy", [])] {
      expect other.send(Server.messages.list(id)).is_empty()
      expect other.send(Server.messages.send(id, "Hello")) fails e
        and e.kind is :forbidden | :not_found
    }
  })
}

test "a writer who has left a set gets no more messages there" with scenarios {
  play(() => {
    room = desserts_room()
    id = room.draft()
    room.bo.send(Server.messages.send(id, "Sorry, I have exams."))
    room.bo.send(Server.drafts.leave(to_leave(room.bo, id)))
    expect room.ann.send(Server.messages.send(id, "Come back!")) fails e
      and e.message.contains("has left")
    expect room.ann.send(Server.messages.list(id)).size == 1
  })
}

test "a conversation has a limit" with scenarios {
  set_time_limit(2m)
  play(() => {
    room = desserts_room()
    saying = Server.messages.send(room.draft(), "And another thing")
    for _ in 0..500 { room.ann.send(saying) }
    expect room.bo.send(saying) fails e and e.message.contains("conversation is full")
  })
}

test "one writer can't fill the server by starting conversation after conversation" with scenarios {
  set_time_limit(2m)
  play(() => {
    room = desserts_room()
    first = room.invite(room.ann, "Bo")
    for _ in 0..499 {
      room.ann.send(Server.messages.send(first, "And another thing"))
    }

    room.ann.send(Server.invitations.withdraw(first))

    saying = Server.messages.send(room.invite(room.ann, "Bo"), "And another thing")

    // The day's last message isn't refused if it's sent again after a lost reply.
    same_call = room.ann.with_header("idempotency-key", "the-last-one")
    for _ in 0..2 { same_call.send(saying) }
    expect room.ann.send(saying) fails e and e.message.contains("500 messages in a day")
    room.bo.send(saying)
    wait(23h)
    expect room.ann.send(saying) fails e and e.message.contains("500 messages in a day")
    wait(2h)
    room.ann.send(saying)
  })
}

const over_the_limit = "You can send 500 messages in a day. Try again tomorrow."

test "refused messages don't use up the day's 500" with scenarios {
  set_time_limit(2m)
  play(() => {
    room = school_room()
    di = room.writer("Di", ["Lemon pie", "Quince pie"])
    (with_ann, with_bo) = (room.invite(di, "Ann Lee"), room.invite(di, "Bo Park"))
    intruding = Server.messages.send(room.invite(room.ann, "Bo Park"), "Hello")
    for _ in 0..500 { expect di.send(intruding) fails e and e.kind is :not_found }
    for id in [with_ann, with_bo] {
      for _ in 0..250 { di.send(Server.messages.send(id, "Hello")) }
      expect di.send(Server.messages.list(id)).size == 250
    }

    expect di.send(Server.messages.send(with_ann, "Hello")) fails e and e.message == over_the_limit
  })
}
