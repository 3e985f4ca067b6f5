import test_tabs { css }
import server/scenarios { TestClient, becomes_true, stored_rows, wait }
import ./answers
import ./drafts
import ./invitations
import ./main { play }
import ./partners
import ./scenes/accounts { rename_to }
import ./scenes/newsroom { Newsroom, room_with_four_pies }
import ./scenes/steps {
  add_answers, answer_id, clue_in, id_in, leave, post_theme, set_clue, sign, stage_of, swap_typed,
  texts_in, to_leave, to_sign,
}
import ./sets

// ## Swaps

test "a swap takes the new answer, frees the old one and takes off the signature"
    with scenarios, test_tabs {
  play(() => {
    room = room_with_four_pies()
    id = room.draft()
    add_answers(room.ann, room.theme, ["Peach pie", "Banana pie"])
    from_cy = room.invite(room.writer("Cy", ["Lemon pie", "Quince pie"]), "Ann Lee")
    sign(room.bo, id)
    (ann, bo) = (room.ann.open_tab("/sets/{id}"), room.bo.open_tab("/sets/{id}"))
    expect bo.is_visible("Swap Pecan pie") and not bo.is_visible("Swap Apple pie")

    ann.click("Swap Apple pie")
    expect ann.has_text(css("dialog"), "Bo Park will read the answer that you swap in")
    expect ann.texts(css("dialog .caption")) == ["Peach pie"]
    expect ann.has_text(css("dialog"), "ends the open invitation")
    ann.click("Swap in Peach pie")
    expect ann.count(css("dialog")) == 0
    expect becomes_true(15s, () => bo.is_visible("You're working together"))
    expect bo.texts(css(".pair .caption")) == ["Cherry pie", "Humble pie", "Peach pie", "Pecan pie"]
    expect bo.texts(css(".sketch text")).join("") == "CHERRYPIEHUMBLEPIEPEACHPIEPECANPIE"
    expect not room.bo.post_call(Server.sets.one(id)).contains("Banana")

    expect stage_of(room.ann, from_cy) is :lapsed
    matches = room.ann.send(Server.partners.prospects(room.theme)).matches
    expect matches.map(it => it.name) == ["Cy"] and matches[0].pairs.map(it => it.length) == [9, 8]
  })
}

test "a swap is only for the writer's own free answer, of that length and theme" with scenarios {
  play(() => {
    room = room_with_four_pies()
    id = room.draft()
    add_answers(room.ann, room.theme, ["Lemon pie", "Quince pie"])
    add_answers(room.bo, room.theme, ["Mince pie", "Cheese pie"])
    _ = room.draft()
    add_answers(room.ann, room.theme, ["Peach pie", "Banana pie", "PECAN-PIE", "Onion pie"])
    removed = answer_id(room.ann, room.theme, "Onion pie")
    room.ann.send(Server.answers.remove(removed))
    elsewhere = post_theme(room.editor, "Idioms")
    add_answers(room.ann, elsewhere, ["Cutie pie"])
    sign(room.bo, id)
    before = room.ann.send(Server.sets.one(id))

    for (text, why) in [
      ("Banana pie", "That has 9 letters, and this pair needs 8."),
      ("PECAN-PIE", "This set already has an answer with those letters."),
      ("Lemon pie", "That answer is in a set already."),
      ("Apple pie", "That answer is in a set already."),
    ] {
      expect room.swap(room.ann, id, "Apple pie", text) fails e and e.message == why
    }

    (apple, pecan) = (id_in(room.ann, id, "Apple pie"), id_in(room.ann, id, "Pecan pie"))
    peach = answer_id(room.ann, room.theme, "Peach pie")
    for (writer, from, to, why) in [
      (room.ann, apple, answer_id(room.ann, elsewhere, "Cutie pie"), "another theme"),
      (room.ann, apple, removed, "edited or removed"),
      (room.ann, pecan, peach, "Only the writer of an answer"),
      (room.ann, answer_id(room.ann, room.theme, "Lemon pie"), peach, "no longer in this set"),
      (room.bo, pecan, peach, "edited or removed"),
      (room.editor, apple, peach, "isn't yours to see"),
    ] {
      expect writer.send(Server.revisions.swap(id, from, to)) fails e and e.message.contains(why)
    }

    expect room.ann.send(Server.sets.one(id)) == before
  })
}

test "a swap stops a partner's signature from an older screen, but not their leaving"
    with scenarios, test_tabs {
  play(() => {
    room = room_with_four_pies()
    id = room.draft()
    add_answers(room.ann, room.theme, ["Peach pie"])
    (tab, signing) = (room.bo.open_tab("/sets/{id}"), to_sign(room.bo, id))
    room.bo.send(Server.drafts.sign(signing))
    rename_to(room.ann, "A. Lee")
    room.swap(room.ann, id, "Apple pie", "Peach pie")
    expect room.bo.send(Server.drafts.sign(signing)) fails e and e.code == "changed_elsewhere"

    wait(5s)
    expect tab.texts(css("h1")) == ["Bo Park and A. Lee"]
    tab.click("Leave this set")
    tab.click("Leave")
    expect tab.is_visible("This set was broken up")
  })
}

// Each of a writer's answers to the theme, with its clue.
fn words_of(room: Newsroom, writer: TestClient) -> List<Text> {
  answers = writer.send(Server.answers.mine(room.theme))
  answers.map(it => Text("{it.words.text}: {it.words.clue}")).sorted()
}

test "a typed answer is swapped in, and stays in the form through a refusal and a partner's swap"
    with scenarios, test_tabs {
  play(() => {
    room = room_with_four_pies()
    id = room.draft()
    tab = room.bo.open_tab("/sets/{id}")
    tab.click("Swap Pecan pie")
    expect tab.is_visible("You have no free answer of 8 letters.")
    tab.type("Answer", "Cheese pie")
    tab.click("Swap it in")
    expect tab.is_visible("That has 9 letters, and this pair needs 8.")
    swap_typed(room.ann, id, "Apple pie", "Peach pie")
    wait(5s)
    expect tab.value("Answer") == "Cheese pie"

    tab.type("Answer", "Mince pie")
    tab.type("Clue (optional)", "Yule treat")
    tab.set_network(:lost_reply(1))
    tab.click("Swap it in")
    expect becomes_true(45s, () => tab.count(css("dialog")) == 0)
    expect tab.texts(css(".pair .caption"))[2..] == ["Peach pie", "Mince pie · Yule treat"]
    expect words_of(room, room.bo) == ["Humble pie: ", "Mince pie: Yule treat", "Pecan pie: "]
  })
}

test "a refused swap saves nothing, and a typed answer counts toward the 60" with scenarios {
  play(() => {
    room = room_with_four_pies()
    id = room.draft()
    add_answers(room.ann, room.theme, ["Peach pie"])
    before = [room.ann, room.bo].map(writer => words_of(room, writer))
    for (writer, typed, why) in [
      (room.ann, "Banana pie", "That has 9 letters"),
      (room.ann, "PECAN-PIE", "This set already has"),
      (room.ann, "PEACH-PIE", "You already have"),
      (room.ann, "3 Apple pie", "Spell out numbers"),
      (room.bo, "Lemon pie", "Only the writer of an answer"),
    ] {
      expect swap_typed(writer, id, "Apple pie", typed) fails e and e.message.contains(why)
    }

    expect [room.ann, room.bo].map(writer => words_of(room, writer)) == before
    expect texts_in(room.bo, id) == ["Cherry pie", "Humble pie", "Apple pie", "Pecan pie"]

    // She has added three and a clue doesn't count, so the typed one is her 60th.
    set_clue(room.ann, id, "Cherry pie", "Diner order")
    for _ in 0..56 {
      add_answers(room.ann, room.theme, ["Guess"])
      room.ann.send(Server.answers.remove(answer_id(room.ann, room.theme, "Guess")))
    }

    swap_typed(room.ann, id, "Cherry pie", "Banana pie")
    expect swap_typed(room.ann, id, "Apple pie", "Mince pie") fails e
      and e.message.contains("takes 60 answers")
    set_clue(room.ann, id, "Apple pie", "American symbol")
    room.swap(room.ann, id, "Apple pie", "Peach pie")
    expect texts_in(room.bo, id) == ["Banana pie", "Humble pie", "Peach pie", "Pecan pie"]
  })
}

test "after the deadline, a writer can swap in a free answer, but only type one if it's sent back"
    with scenarios, test_tabs {
  play(() => {
    room = room_with_four_pies()
    id = room.draft()
    add_answers(room.ann, room.theme, ["Peach pie"])
    room.pass_deadline()
    tab = room.ann.open_tab("/sets/{id}")
    tab.click("Swap Apple pie")
    expect tab.has_text(css("dialog"), "deadline has passed") and not tab.is_visible("Swap it in")
    tab.click("Swap in Peach pie")
    expect swap_typed(room.bo, id, "Pecan pie", "Mince pie") fails e
      and e.message.contains("deadline has passed")
    expect texts_in(room.bo, id) == ["Cherry pie", "Humble pie", "Peach pie", "Pecan pie"]

    room.sign_both(id)
    room.send_back(id)
    bo = room.bo.open_tab("/sets/{id}")
    bo.click("Swap Pecan pie")
    bo.type("Answer", "Mince pie")
    bo.click("Swap it in")
    expect texts_in(room.ann, id) == ["Cherry pie", "Humble pie", "Peach pie", "Mince pie"]
    expect add_answers(room.bo, room.theme, ["Lemon pie"]) fails e
      and e.message.contains("deadline has passed")
  })
}

// ## Clues

test "a changed clue takes off the signature, and stays with its answer but not in past sets"
    with scenarios, test_tabs {
  play(() => {
    room = room_with_four_pies()
    id = room.draft()
    (signing, leaving) = (to_sign(room.bo, id), to_leave(room.bo, id))
    room.bo.send(Server.drafts.sign(signing))
    (tab, before) = (room.ann.open_tab("/sets/{id}"), room.bo.send(Server.sets.one(id)))
    tab.click("Change the clue for Apple pie")
    expect tab.value("Clue") == "Fall dessert"
    tab.click("Save")
    expect tab.count(css("dialog")) == 0 and room.bo.send(Server.sets.one(id)) == before

    tab.click("Change the clue for Apple pie")
    tab.type("Clue", "American symbol")
    tab.click("Save")
    expect tab.is_visible("You're working together")
    expect room.bo.send(Server.drafts.sign(signing)) fails e and e.code == "changed_elsewhere"
    expect set_clue(room.bo, id, "Apple pie", "Mine now") fails e and e.kind is :forbidden
    room.bo.send(Server.drafts.leave(leaving))
    expect words_of(room, room.ann) == ["Apple pie: American symbol", "Cherry pie: "]

    with_cy = room.invite(room.writer("Cy", ["Lemon pie", "Quince pie"]), "Ann Lee")
    room.ann.send(Server.invitations.accept(with_cy))
    set_clue(room.ann, with_cy, "Apple pie", "Diner order")
    expect clue_in(room.ann, with_cy, "Apple pie") == "Diner order"
    expect clue_in(room.bo, id, "Apple pie") == "American symbol"
  })
}

test "after the deadline, a writer can write a clue or clear one" with scenarios, test_tabs {
  play(() => {
    room = room_with_four_pies()
    declined = room.invite(room.ann, "Bo Park")
    room.bo.send(Server.invitations.decline(declined))
    id = room.draft()
    room.pass_deadline()
    tab = room.ann.open_tab("/sets/{id}")
    for (button, clue) in [
      ("Add a clue for Cherry pie", "Diner order"),
      ("Change the clue for Apple pie", ""),
    ] {
      tab.click(button)
      tab.type("Clue", clue)
      tab.click("Save")
    }

    expect room.bo.open_tab("/sets/{id}").texts(css(".pair .caption"))
      == ["Cherry pie · Diner order", "Humble pie", "Apple pie", "Pecan pie"]
    expect clue_in(room.ann, declined, "Apple pie") == "Fall dessert"
  })
}

test "a late clue doesn't undo a newer one, and only a draft takes a clue or a swap"
    with scenarios {
  play(() => {
    room = room_with_four_pies()
    id = room.invite(room.ann, "Bo Park")
    expect set_clue(room.ann, id, "Apple pie", "Too soon") fails e and e.kind is :invalid
    expect swap_typed(room.ann, id, "Apple pie", "Peach pie") fails e and e.kind is :invalid

    room.bo.send(Server.invitations.accept(id))
    late = Server.revisions.set_clue(id, id_in(room.ann, id, "Apple pie"), "Diner order")
    set_clue(room.ann, id, "Apple pie", "American symbol")
    expect room.ann.send(late) fails e and e.message.contains("has been changed")

    leave(room.ann, id)
    expect set_clue(room.ann, id, "Apple pie", "Too late") fails e and e.kind is :invalid
    expect words_of(room, room.ann) == ["Apple pie: American symbol", "Cherry pie: "]
  })
}

test "changing a clue again and again doesn't fill the server" with scenarios {
  play(() => {
    room = room_with_four_pies()
    id = room.draft()
    for count in 1..=70 { set_clue(room.ann, id, "Apple pie", "Try {count}") }
    expect clue_in(room.bo, id, "Apple pie") == "Try 70"
    expect stored_rows("answers").size == 5 and stored_rows("wordings").size == 5
  })
}

test "a writer's own revision doesn't stop their signature, but their partner's does, once"
    with scenarios, test_tabs {
  (button, field, save) = each(
    ("Change the clue for Apple pie", "Clue", "Save"),
    ("Swap Apple pie", "Answer", "Swap it in"),
  )

  play(() => {
    room = room_with_four_pies()
    id = room.draft()
    (ann, bo) = (room.ann.open_tab("/sets/{id}"), room.bo.open_tab("/sets/{id}"))
    ann.click(button)
    ann.type(field, "Peach pie")
    ann.click(save)
    ann.click("Sign the set")
    expect becomes_true(15s, () => bo.is_visible("Ann Lee has signed"))
    bo.click("Sign and send to the editor")
    expect bo.has_text(css("body"), "changed") and stage_of(room.bo, id) is :drafting
    bo.click("Sign and send to the editor")
    expect bo.is_visible("With the editor")
  })
}
