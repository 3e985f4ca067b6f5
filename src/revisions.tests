import test_tabs { css }
import server/scenarios { becomes_true, wait }
import ./account { rename_to }
import ./answers { add_answers, answer_id }
import ./drafts
import ./main { play }
import ./newsroom { id_in, school_room, stage_of, texts_in, to_leave, to_sign }
import ./partners
import ./sets
import ./themes { post_theme }

// ## Swaps

test "a swap takes the new answer, frees the old one and takes off the signature"
    with scenarios, test_tabs {
  play(() => {
    room = school_room()
    id = room.draft()
    add_answers(room.ann, room.theme, ["Peach pie", "Banana pie"])
    from_cy = room.invite(room.writer("Cy", ["Lemon pie", "Quince pie"]), "Ann Lee")
    room.bo.send(Server.drafts.sign(to_sign(room.bo, id)))
    (ann, bo) = (room.ann.open_tab("/sets/{id}"), room.bo.open_tab("/sets/{id}"))
    expect bo.is_visible("Swap Pecan pie") and not bo.is_visible("Swap Apple pie")

    ann.click("Swap Apple pie")
    expect ann.has_text(css("dialog"), "Bo Park will read the answer that you swap in")
    expect ann.texts(css("dialog .caption")) == ["Peach pie"]
    expect ann.has_text(css("dialog"), "ends the open invitation")
    ann.click("Swap in Peach pie")
    expect ann.count(css("dialog")) == 0
    expect becomes_true(15s, () => bo.is_visible("You're working together"))
    expect bo.texts(css(".pair .caption")) == ["Cherry pie", "Humble pie", "Peach pie", "Pecan pie"]
    expect bo.texts(css(".sketch text")).join("") == "CHERRYPIEHUMBLEPIEPEACHPIEPECANPIE"
    expect not room.bo.post_call(Server.sets.one(id)).contains("Banana")

    expect stage_of(room.ann, from_cy) is :lapsed
    matches = room.ann.send(Server.partners.prospects(room.theme)).matches
    expect matches.map(it => it.name) == ["Cy"] and matches[0].pairs.map(it => it.length) == [9, 8]
  })
}

test "a swap is only for the writer's own free answer, of that length and theme" with scenarios {
  play(() => {
    room = school_room()
    id = room.draft()
    add_answers(room.ann, room.theme, ["Lemon pie", "Quince pie"])
    add_answers(room.bo, room.theme, ["Mince pie", "Cheese pie"])
    _ = room.draft()
    add_answers(room.ann, room.theme, ["Peach pie", "Banana pie", "PECAN-PIE", "Onion pie"])
    removed = answer_id(room.ann, room.theme, "Onion pie")
    room.ann.send(Server.answers.remove(removed))
    elsewhere = post_theme(room.editor, "Idioms")
    add_answers(room.ann, elsewhere, ["Cutie pie"])
    room.bo.send(Server.drafts.sign(to_sign(room.bo, id)))
    before = room.ann.send(Server.sets.one(id))

    for (text, why) in [
      ("Banana pie", "That has 9 letters, and this pair needs 8."),
      ("PECAN-PIE", "This set already has an answer with those letters."),
      ("Lemon pie", "That answer is in a set already."),
      ("Apple pie", "That answer is in a set already."),
    ] {
      expect room.swap(room.ann, id, "Apple pie", text) fails e and e.message == why
    }

    (apple, pecan) = (id_in(room.ann, id, "Apple pie"), id_in(room.ann, id, "Pecan pie"))
    peach = answer_id(room.ann, room.theme, "Peach pie")
    for (writer, from, to, why) in [
      (room.ann, apple, answer_id(room.ann, elsewhere, "Cutie pie"), "another theme"),
      (room.ann, apple, removed, "edited or removed"),
      (room.ann, pecan, peach, "Only the writer of an answer"),
      (room.ann, answer_id(room.ann, room.theme, "Lemon pie"), peach, "no longer in this set"),
      (room.bo, pecan, peach, "edited or removed"),
      (room.editor, apple, peach, "isn't yours to see"),
    ] {
      expect writer.send(Server.revisions.swap(id, from, to)) fails e and e.message.contains(why)
    }

    expect room.ann.send(Server.sets.one(id)) == before
  })
}

test "a swap stops a partner's signature from an older screen, but not their leaving"
    with scenarios, test_tabs {
  play(() => {
    room = school_room()
    id = room.draft()
    add_answers(room.ann, room.theme, ["Peach pie"])
    (tab, signing) = (room.bo.open_tab("/sets/{id}"), to_sign(room.bo, id))
    room.bo.send(Server.drafts.sign(signing))
    rename_to(room.ann, "A. Lee")
    room.swap(room.ann, id, "Apple pie", "Peach pie")
    expect room.bo.send(Server.drafts.sign(signing)) fails e and e.code == "changed_elsewhere"

    wait(5s)
    expect tab.texts(css("h1")) == ["Bo Park and A. Lee"]
    tab.click("Leave this set")
    tab.click("Leave")
    expect tab.is_visible("This set was broken up")
  })
}
