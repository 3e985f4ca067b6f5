// A set that an editor sends back, from then until it's decided or broken up.
import test_tabs { css }
import server/scenarios { becomes_true, checkpoint, wait }
import ./answers { add_answers }
import ./desk
import ./drafts
import ./main { play }
import ./my_sets
import ./newsroom {
  Newsroom, school_room, seen_by, set_clue, stage_of, swap_typed, texts_in, to_leave, to_sign,
}
import ./people
import ./sets

with scenarios

test "a set that's sent back waits for both writers, who are mailed a link" with test_tabs {
  play(() => {
    room = school_room()
    id = room.submission()
    wait(1m)
    (since, tab) = (checkpoint(), room.editor.open_tab("/desk/{id}"))
    tab.click("Send back")
    tab.type("Note to the writers", " ")
    tab.click("Send it back")
    expect tab.is_visible("Write a note of up to 1,000 characters.")
    tab.type("Note to the writers", "PECAN PIE ran last week")
    tab.click("Send it back")
    expect tab.is_visible("With its writers") and tab.count(css(".next-step button")) == 0
    tab.click("Desk")
    expect tab.texts(css("tbody .badge")) == ["Sent back"] and tab.count(css("nav .count")) == 0

    wait(1m)
    for (name, writer) in [("ann", room.ann), ("bo", room.bo)] {
      expect since.outgoing_calls("MAIL {name}@school.example")
          .map(mail => mail.body.lines().join("\n"))
        == [
          "The editor has sent your set back.\n\nDesserts, by Ann Lee and Bo Park\nhttps://app.example/sets/{id}",
        ]
      expect writer.send(Server.answers.mine(room.theme)).all(answer => answer.set_id == id)
      page = writer.open_tab("/sets")
      expect page.texts(css("main h2, main .badge")) == ["Your turn", "Sent back"]
      page.click("Desserts")
      expect page.is_visible("Sent back") and page.is_visible("Sign the set")
      expect page.texts(css("blockquote p")) == ["PECAN PIE ran last week"]
    }

    room.sign_both(id)
    expect becomes_true(15s, () => tab.texts(css("tbody .badge")) == ["Waiting"])
    wait(1m)
    expect since.outgoing_calls("MAIL admin@example.com").size == 1
  })
}

test "an editor who wrote a set can't send it back, and a writer who leaves takes it off the desk" {
  play(() => {
    room = school_room()
    ann = room.editor.send(Server.people.list()).first_where(it => it.name == "Ann Lee") else never
    room.editor.send(Server.people.set_role(ann.id, :editor))
    id = room.draft()
    first_signing = to_sign(room.bo, id)
    room.sign_both(id)
    first = seen_by(room.editor, id)
    for writer in [room.ann, room.bo] {
      expect writer.send(Server.desk.send_back(first, "Oops")) fails e and e.kind is :forbidden
    }

    expect swap_typed(room.ann, id, "Apple pie", "Peach pie") fails e
      and e.message.contains("gone to the editor")
    expect set_clue(room.ann, id, "Apple pie", "Too late") fails e
      and e.message.contains("gone to the editor")

    room.send_back(id)
    expect room.bo.send(Server.drafts.sign(first_signing)) fails e and e.code == "changed_elsewhere"
    room.sign_both(id)
    for stale in [
      Server.desk.decide(first, :accept, ""),
      Server.desk.decide(first, :pass, ""),
      Server.desk.send_back(first, "Again"),
    ] {
      expect room.editor.send(stale) fails e and e.code == "changed_elsewhere"
    }

    room.send_back(id, "é".repeat(1_000))
    room.bo.send(Server.drafts.leave(to_leave(room.bo, id)))
    expect room.editor.send(Server.desk.list()).is_empty()
    expect texts_in(room.editor, id) fails e and e.kind is :not_found
    expect room.bo.send(Server.sets.one(id)).notes == ["One more try?", "é".repeat(1_000)]
    for writer in [room.ann, room.bo] {
      expect writer.send(Server.answers.mine(room.theme)).map(it => it.set_id is none)
        == [true, true]
    }
  })
}

test "an editor whose page missed a set's return is stopped once" with test_tabs {
  play(() => {
    room = school_room()
    id = room.submission()
    tab = room.editor.open_tab("/desk/{id}")
    tab.set_network(:offline)
    room.send_back(id)
    room.sign_both(id)
    tab.set_network(:ok)
    expect becomes_true(1m, () => tab.is_visible("One more try?"))
    tab.click("Accept set")
    tab.click("Accept it")
    expect tab.has_text(css("dialog"), "changed") and stage_of(room.editor, id) is :submitted
    tab.click("Accept it")
    expect tab.is_visible("Accepted for the paper")
  })
}
