// A set that an editor sends back, from then until it's decided or broken up.
import test_tabs { css }
import server/scenarios { TestClient, becomes_true, checkpoint, kill, start, wait }
import ./answers { Words }
import ./desk
import ./drafts
import ./main { play }
import ./my_sets
import ./people
import ./scenes/accounts { account_id, rename_to }
import ./scenes/newsroom { room_with_four_pies }
import ./scenes/steps {
  answer_id, leave, seen_by, set_clue, sign, stage_of, swap_typed, texts_in, to_sign,
}
import ./sets

with scenarios

test "a set that's sent back waits for both writers, who are mailed a link" with test_tabs {
  play(() => {
    room = room_with_four_pies()
    id = room.submission()
    wait(1m)
    (since, tab) = (checkpoint(), room.editor.open_tab("/desk/{id}"))
    tab.click("Send back")
    tab.type("Note to the writers", " ")
    tab.click("Send it back")
    expect tab.is_visible("Write a note of up to 1,000 characters.")
    tab.type("Note to the writers", "PECAN PIE ran last week")
    tab.click("Send it back")
    expect tab.is_visible("With its writers") and tab.count(css(".next-step button")) == 0
    tab.click("Desk")
    expect tab.texts(css("tbody .badge")) == ["Sent back"] and tab.count(css("nav .count")) == 0

    wait(1m)
    for (name, writer) in [("ann", room.ann), ("bo", room.bo)] {
      expect since.outgoing_calls("MAIL {name}@school.example")
          .map(mail => mail.body.lines().join("\n"))
        == [
          "The editor has sent your set back.\n\nDesserts, by Ann Lee and Bo Park\nhttps://app.example/sets/{id}",
        ]
      expect writer.send(Server.answers.mine(room.theme)).all(answer => answer.set_id == id)
      page = writer.open_tab("/sets")
      expect page.texts(css("main h2, main .badge")) == ["Your turn", "Sent back"]
      page.click("Desserts")
      expect page.is_visible("Sent back") and page.is_visible("Sign the set")
      expect page.texts(css("blockquote p")) == ["PECAN PIE ran last week"]
    }

    room.sign_both(id)
    expect becomes_true(15s, () => tab.texts(css("tbody .badge")) == ["Waiting"])
    wait(1m)
    expect since.outgoing_calls("MAIL admin@example.com").size == 1
    tab.click("Ann Lee and Bo Park")
    tab.click("Accept set")
    expect tab.value("Note to the writers (optional)") == ""
  })
}

test "an editor who wrote a set can't send it back, and a writer who leaves takes it off the desk" {
  play(() => {
    room = room_with_four_pies()
    room.editor.send(Server.people.set_role(account_id(room.editor, "ann@school.example"), :editor))
    id = room.draft()
    first_signing = to_sign(room.bo, id)
    room.sign_both(id)
    first = seen_by(room.editor, id)
    for writer in [room.ann, room.bo] {
      expect writer.send(Server.desk.send_back(first, "Oops")) fails e and e.kind is :forbidden
    }

    expect swap_typed(room.ann, id, "Apple pie", "Peach pie") fails e
      and e.message.contains("gone to the editor")
    expect set_clue(room.ann, id, "Apple pie", "Too late") fails e
      and e.message.contains("gone to the editor")

    room.send_back(id)
    expect room.bo.send(Server.drafts.sign(first_signing)) fails e and e.code == "changed_elsewhere"
    room.sign_both(id)
    for stale in [
      Server.desk.decide(first, :accept, ""),
      Server.desk.decide(first, :pass, ""),
      Server.desk.send_back(first, "Again"),
    ] {
      expect room.editor.send(stale) fails e and e.code == "changed_elsewhere"
    }

    room.send_back(id, "é".repeat(1_000))
    leave(room.bo, id)
    expect room.editor.send(Server.desk.list()).is_empty()
    expect texts_in(room.editor, id) fails e and e.kind is :not_found
    expect room.bo.send(Server.sets.one(id)).notes == ["One more try?", "é".repeat(1_000)]
    for writer in [room.ann, room.bo] {
      expect writer.send(Server.answers.mine(room.theme)).map(it => it.set_id is none)
        == [true, true]
    }
  })
}

test "an editor whose page missed a set's return is stopped once" with test_tabs {
  play(() => {
    room = room_with_four_pies()
    id = room.submission()
    tab = room.editor.open_tab("/desk/{id}")
    tab.set_network(:offline)
    room.send_back(id)
    room.sign_both(id)
    tab.set_network(:ok)
    expect becomes_true(1m, () => tab.is_visible("One more try?"))
    tab.click("Accept set")
    tab.click("Accept it")
    expect tab.is_visible("Nothing has changed.")
    expect tab.has_text(css("dialog"), "changed") and stage_of(room.editor, id) is :submitted
    tab.click("Accept it")
    expect tab.is_visible("Accepted for the paper")
  })
}

// All that an editor is sent about a set.
fn replies_to(editor: TestClient, id: Str) -> List<Text> {
  [
    editor.post_call(Server.sets.one(id)).body,
    editor.post_call(Server.desk.list()).body,
    editor.post_call(Server.my_sets.waiting()).body,
  ]
}

test "an editor sees a set as it was sent back, and then what has changed in it" with test_tabs {
  play(() => {
    room = room_with_four_pies()
    id = room.submission()
    room.send_back(id, "PECAN PIE ran last week")
    as_sent_back = replies_to(room.editor, id)
    wait(1h)
    rename_to(room.bo, "Robert Park")
    swap_typed(room.bo, id, "Pecan pie", "Lemon pie")
    expect replies_to(room.editor, id) == as_sent_back
    swap_typed(room.bo, id, "Lemon pie", "Mince pie")
    set_clue(room.ann, id, "Apple pie", "American symbol")
    sign(room.ann, id)
    expect room.ann.open_tab("/sets").is_visible("Sent back · You've signed")

    expect replies_to(room.editor, id) == as_sent_back
    tab = room.editor.open_tab("/desk/{id}")
    expect tab.texts(css(".caption"))
      == ["Cherry pie", "Humble pie", "Apple pie · Fall dessert", "Pecan pie"]
    expect room.editor.send(Server.my_sets.waiting()).as_editor == 0
    for seen in [seen_by(room.editor, id), seen_by(room.ann, id)] {
      expect room.editor.send(Server.desk.decide(seen, :accept, "")) fails e
        and e.message.contains("sent back")
    }

    sign(room.bo, id)
    expect becomes_true(15s, () => tab.texts(css(".came-in .caption")) == ["Mince pie"])
    expect tab.texts(css(".went-out .caption")) == ["Pecan pie"]
    expect tab.texts(css(".new-clues p")) == ["Apple pie: “Fall dessert” became “American symbol”"]
    expect not replies_to(room.editor, id).any(reply => reply.contains("Lemon"))
    expect room.ann.send(Server.sets.one(id)).earlier_answers.is_empty()
    tab.click("Accept set")
    tab.type("Note to the writers (optional)", "Lovely")
    tab.click("Accept it")

    kill()
    start([])
    for reader in [room.ann, room.editor] {
      page = reader.open_tab("/sets/{id}")
      expect page.texts(css("h1")) == ["Ann Lee and Bo Park"] and page.count(css(".revise")) == 0
      expect page.texts(css("blockquote p")) == ["PECAN PIE ran last week", "Lovely"]
    }

    expect swap_typed(room.bo, id, "Mince pie", "Peach pie") fails e
      and e.message.contains("already accepted")
    expect set_clue(room.bo, id, "Mince pie", "Yule treat") fails e
      and e.message.contains("already accepted")
  })
}

test "a set is compared with the version last sent back, whatever became of those answers"
    with test_tabs {
  play(() => {
    room = room_with_four_pies()
    id = room.submission()
    for round in 1..=11 {
      room.send_back(id, "Note {round}")
      set_clue(room.ann, id, "Apple pie", "Unsigned")
      set_clue(room.ann, id, "Apple pie", "Clue {round}")
      room.sign_both(id)
    }

    tab = room.editor.open_tab("/desk/{id}")
    expect tab.texts(css(".new-clues p")) == ["Apple pie: “Clue 10” became “Clue 11”"]
    expect tab.texts(css("blockquote p")) == List.filled_by(11, at => Text("Note {at + 1}"))

    room.send_back(id)
    swap_typed(room.ann, id, "Apple pie", "Peach pie")
    freed = answer_id(room.ann, room.theme, "Apple pie")
    room.ann.send(Server.answers.replace(freed, Words { text: "Apple pie", clue: "Private" }))
    room.sign_both(id)
    expect room.editor.open_tab("/desk/{id}").texts(css(".went-out .caption"))
      == ["Apple pie · Clue 11"]
  })
}
