import tasks
import test_tabs { css }
import server/scenarios { TestClient, becomes_true, kill, start, wait }
import ./invitations
import ./main { play }
import ./scenes/newsroom { room_with_four_pies, room_with_leftovers }
import ./scenes/steps { add_answers, leave }
import ./set_rows { Stage }

test "two writers talk, and each message is sent once" with scenarios, test_tabs {
  play(() => {
    room = room_with_leftovers()
    id = room.invite(room.ann, "Bo")
    (ann, bo) = (room.ann.open_tab("/sets/{id}"), room.bo.open_tab("/sets/{id}"))
    ann.type("Message", "Fancy it?")
    ann.set_network(:lost_reply(1))
    ann.click("Send")
    expect becomes_true(45s, () => ann.value("Message") == "" and bo.is_visible("Fancy it?"))
    bo.type("Message", "Gladly.")
    bo.click("Send")
    expect bo.texts(css(".message p")) == ["Fancy it?", "Gladly."]
    expect bo.texts(css(".message b")) == ["Ann", "Bo"] and bo.texts(css(".mine p")) == ["Gladly."]
  })
}

test "neither an editor nor a stranger reads or joins a conversation" with scenarios, test_tabs {
  play(() => {
    room = room_with_leftovers()
    id = room.submission()
    room.ann.send(Server.messages.send(id, "The editor will never notice."))
    tab = room.editor.open_tab("/sets/{id}")
    expect not tab.received_text().contains("never notice") and not tab.is_visible("Between you")
    for other in [room.editor, room.writer("Cy", [])] {
      expect other.send(Server.messages.list(id)).is_empty()
      expect other.send(Server.messages.send(id, "Hello")) fails e
        and e.kind is :forbidden | :not_found
    }
  })
}

test "a writer who has left a set gets no more messages there" with scenarios {
  play(() => {
    room = room_with_leftovers()
    id = room.draft()
    room.bo.send(Server.messages.send(id, "Sorry, I have exams."))
    leave(room.bo, id)
    expect room.ann.send(Server.messages.send(id, "Come back!")) fails e
      and e.message.contains("has left")
    expect room.ann.send(Server.messages.list(id)).size == 1
  })
}

test "partners can still talk in private once the editor has decided" with scenarios, test_tabs {
  stage = each(Stage.accepted, Stage.passed)
  play(() => {
    room = room_with_four_pies(apple_clue: "")
    id = room.set_at(stage)
    ann = room.ann.open_tab("/sets/{id}")
    ann.type("Message", "Thanks!")
    ann.click("Send")
    expect room.bo.open_tab("/sets/{id}").texts(css(".message p")) == ["Thanks!"]
    expect room.editor.send(Server.messages.list(id)).is_empty()
    expect not room.editor.open_tab("/desk/{id}").received_text().contains("Thanks!")
  })
}

test "a conversation has a limit" with scenarios {
  set_time_limit(2m)
  play(() => {
    room = room_with_leftovers()
    saying = Server.messages.send(room.draft(), "And another thing")
    for _ in 0..500 { room.ann.send(saying) }
    expect room.bo.send(saying) fails e and e.message.contains("conversation is full")
  })
}

test "one writer can't fill the server by starting conversation after conversation" with scenarios {
  set_time_limit(2m)
  play(() => {
    room = room_with_leftovers()
    first = room.invite(room.ann, "Bo")
    for _ in 0..499 {
      room.ann.send(Server.messages.send(first, "And another thing"))
    }

    room.ann.send(Server.invitations.withdraw(first))

    saying = Server.messages.send(room.invite(room.ann, "Bo"), "And another thing")

    // The day's last message isn't refused if it's sent again after a lost reply.
    same_call = room.ann.with_header("idempotency-key", "the-last-one")
    for _ in 0..2 { same_call.send(saying) }
    expect room.ann.send(saying) fails e and e.message.contains("500 messages in a day")
    room.bo.send(saying)
    wait(23h)
    expect room.ann.send(saying) fails e and e.message.contains("500 messages in a day")
    wait(2h)
    room.ann.send(saying)
  })
}

const over_the_limit = "You can send 500 messages in a day. Try again tomorrow."

test "refused messages don't use up the day's 500" with scenarios {
  set_time_limit(2m)
  play(() => {
    room = room_with_four_pies()
    di = room.writer("Di", ["Lemon pie", "Quince pie"])
    (with_ann, with_bo) = (room.invite(di, "Ann Lee"), room.invite(di, "Bo Park"))
    intruding = Server.messages.send(room.invite(room.ann, "Bo Park"), "Hello")
    for _ in 0..500 { expect di.send(intruding) fails e and e.kind is :not_found }
    for id in [with_ann, with_bo] {
      for _ in 0..250 { di.send(Server.messages.send(id, "Hello")) }
      expect di.send(Server.messages.list(id)).size == 250
    }

    expect di.send(Server.messages.send(with_ann, "Hello")) fails e and e.message == over_the_limit
  })
}

// Sends it five times at once, and gives the reason for each refusal.
fn refusals_of_five(writer: TestClient, id: Str) -> List<Text> {
  saying = Server.messages.send(id, "All at once")
  replies = tasks.map_index(5, _ => {
    writer.send(saying) catch e { return some(e.message) }
    none
  })

  replies.filter_map(reason => reason)
}

test "however messages are refused, even in a race, a day has just 500 that are saved"
    with scenarios {
  set_time_limit(2m)
  play(() => {
    room = room_with_four_pies()
    (di, editor) = (room.writer("Di", ["Lemon pie", "Quince pie"]), room.editor)
    add_answers(editor, room.theme, ["Mince pie", "Banana pie"])
    (declined, withdrawn) = (room.invite(editor, "Ann Lee"), room.invite(editor, "Bo Park"))
    room.ann.send(Server.invitations.decline(declined))
    editor.send(Server.invitations.withdraw(withdrawn))
    left = room.invite(editor, "Di")
    di.send(Server.invitations.accept(left))
    leave(di, left)
    (others, on_the_desk) = (room.invite(di, "Ann Lee"), room.submission())
    for id in ["no such set", others, on_the_desk, declined, withdrawn, left] {
      expect refusals_of_five(editor, id).size == 5
    }

    // The first conversation fills up in the middle of a race, and the day does in the second.
    first = room.invite(editor, "Di")
    for _ in 0..498 { di.send(Server.messages.send(first, "Hello")) }
    expect refusals_of_five(editor, first)
      == List.filled(3, Text("This conversation is full, at 500 messages."))
    editor.send(Server.invitations.withdraw(first))

    second = room.invite(editor, "Di")
    for _ in 0..496 { editor.send(Server.messages.send(second, "Hello")) }
    expect refusals_of_five(editor, second) == List.filled(3, Text(over_the_limit))
    expect editor.send(Server.messages.list(second)).size == 498

    // Nor does a refusal for the limit itself count against the next day.
    wait(23h)
    expect refusals_of_five(editor, second).size == 5
    wait(1h)
    editor.send(Server.invitations.withdraw(second))
    third = room.invite(editor, "Di")
    for _ in 0..500 { editor.send(Server.messages.send(third, "Hello")) }
  })
}

test "a restart starts the day's count again" with scenarios {
  set_time_limit(2m)
  play(() => {
    room = room_with_leftovers()
    first = room.invite(room.ann, "Bo")
    for _ in 0..500 { room.ann.send(Server.messages.send(first, "Hello")) }
    room.ann.send(Server.invitations.withdraw(first))
    saying = Server.messages.send(room.invite(room.ann, "Bo"), "Hello")
    expect room.ann.send(saying) fails e and e.message == over_the_limit
    kill()
    start([])
    room.ann.send(saying)
  })
}
