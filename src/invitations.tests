import tasks
import test_tabs { css }
import server/scenarios { anonymous, becomes_true, wait }
import ./answers { Words }
import ./main { play }
import ./partners
import ./people
import ./scenes/newsroom { room_with_four_pies, room_with_leftovers }
import ./scenes/steps { add_answers, answer_id, post_theme, stage_of, texts_in }
import ./set_rows { Stage }

test "writers see only lengths until the invitation is accepted" with scenarios {
  play(() => {
    room = room_with_leftovers()
    id = room.invite(room.ann, "Bo")
    expect texts_in(room.ann, id) == ["Piece of cake", "?", "Easy as pie", "?"]
    expect texts_in(room.bo, id) == ["?", "Tough cookie", "?", "Humble pie"]

    room.bo.send(Server.invitations.accept(id))
    for writer in [copy room.ann, copy room.bo] {
      expect texts_in(writer, id) == ["Piece of cake", "Tough cookie", "Easy as pie", "Humble pie"]
    }

    expect texts_in(room.editor, id) fails e and e.kind is :not_found
  })
}

test "an invitation that ends can't be accepted, and shows nothing" with scenarios {
  ending = each(Stage.declined, Stage.withdrawn, Stage.lapsed)
  play(() => {
    room = room_with_leftovers()
    id = room.invite(room.ann, "Bo")
    match ending {
      :declined => room.bo.send(Server.invitations.decline(id))
      :withdrawn => room.ann.send(Server.invitations.withdraw(id))
      else => room.ann.send(Server.answers.remove(answer_id(room.ann, room.theme, "Easy as pie")))
    }

    expect room.bo.send(Server.invitations.accept(id)) fails e and e.message.contains(ending.name)
    expect texts_in(room.bo, id) == ["?", "Tough cookie", "?", "Humble pie"]
    expect texts_in(room.ann, id) == ["Piece of cake", "?", "Easy as pie", "?"]
  })
}

test "only the invited writer can answer an invitation" with scenarios {
  play(() => {
    room = room_with_leftovers()
    id = room.invite(room.ann, "Bo")
    for reply in [Server.invitations.accept(id), Server.invitations.decline(id)] {
      expect room.ann.send(reply) fails e and e.kind is :forbidden
      expect room.editor.send(reply) fails e and e.kind is :not_found
      expect anonymous().send(reply) fails e and e.kind is :signed_out
    }

    expect room.bo.send(Server.invitations.withdraw(id)) fails e and e.kind is :forbidden
  })
}

test "an invitation has to be a set of the two writers' free answers" with scenarios {
  play(() => {
    room = room_with_leftovers()
    (ann, theme, bo_id) = (room.ann, room.theme, room.id_of(room.ann, "Bo"))
    cy = room.writer("Cy", ["Plum pudding"])
    (cake, easy) = (answer_id(ann, theme, "Piece of cake"), answer_id(ann, theme, "Easy as pie"))
    (cookie, humble) =
      (answer_id(room.bo, theme, "Tough cookie"), answer_id(room.bo, theme, "Humble pie"))
    cases: List<(List<Text>, Text)> = [
      ([], "at least two pairs"),
      ([cake, cookie], "at least two pairs"),
      ([cake, cookie, easy], "needs a pair"),
      ([cake, cookie, cake, cookie], "removed, or used"),
      ([cake, answer_id(cy, theme, "Plum pudding"), easy, humble], "removed, or used"),
    ]

    for (ids, reason) in cases {
      expect ann.send(Server.invitations.invite(theme, bo_id, ids)) fails e
        and e.message.contains(reason)
    }

    all = [cake, cookie, easy, humble]
    elsewhere = post_theme(room.editor, "Birds")
    expect ann.send(Server.invitations.invite(elsewhere, bo_id, all)) fails e and e.kind is :invalid
    expect room.bo.send(Server.invitations.invite(theme, bo_id, all)) fails e
      and e.message == "You can't invite yourself."
  })
}

test "accepting takes the answers, and ends other invitations that offer them" with scenarios {
  play(() => {
    room = room_with_leftovers()
    cy = room.writer("Cy", ["Plum pudding", "Hot fudge"])
    (with_bo, with_cy) = (room.invite(room.ann, "Bo"), room.invite(room.ann, "Cy"))
    room.bo.send(Server.invitations.accept(with_bo))
    expect stage_of(cy, with_cy) is :lapsed
    expect room.matches_of(room.ann).is_empty() and room.matches_of(cy).is_empty()

    (cake, words) =
      (answer_id(room.ann, room.theme, "Piece of cake"), Words { text: "Mud pie", clue: "" })
    for change in [Server.answers.remove(cake), Server.answers.replace(cake, words)] {
      expect room.ann.send(change) fails e and e.message.contains("in a set")
    }
  })
}

test "of three writers who accept the same answers at once, one gets them" with scenarios {
  play(() => {
    room = room_with_leftovers()
    rivals = [
      room.bo,
      room.writer("Cy", ["Plum pudding", "Fudge it up"]),
      room.writer("Di", ["Baked Alaska", "Candyland"]),
    ]
    ids = ["Bo", "Cy", "Di"].map(name => room.invite(room.ann, name))
    replies = simulate(only: [], () => {
      tasks.map_index(3, i => rivals[i].post_call(Server.invitations.accept(ids[i])))
    })

    expect replies.count(reply => reply.status() == 200) == 1
    expect replies.count(reply => reply.contains("lapsed")) == 2
    expect ids.count(id => stage_of(room.ann, id) is :drafting) == 1
  })
}

test "two writers who invite each other at once get one invitation" with scenarios {
  play(() => {
    room = room_with_leftovers()
    (writers, ids) = ([room.ann, room.bo], [room.id_of(room.ann, "Bo"), room.id_of(room.bo, "Ann")])
    chosen = room.ann.send(Server.partners.offer(room.theme, ids[0])).suggested
    replies = simulate(only: [], () => {
      tasks.map_index(
        2,
        i => writers[i].post_call(Server.invitations.invite(room.theme, ids[i], chosen)),
      )
    })

    expect replies.count(reply => reply.status() == 200) == 1
    expect replies.count(reply => reply.contains("already have an invitation open")) == 1
  })
}

test "a writer can't keep inviting someone who says no" with scenarios {
  play(() => {
    room = room_with_leftovers()
    for _ in 0..5 {
      room.bo.send(Server.invitations.decline(room.invite(room.ann, "Bo")))
    }

    expect room.invite(room.ann, "Bo") fails e and e.message.contains("invited them 5 times")
    expect stage_of(room.ann, room.invite(room.bo, "Ann")) is :invited
  })
}

test "after the deadline an invitation can be accepted, but not sent" with scenarios {
  play(() => {
    room = room_with_leftovers()
    cy = room.writer("Cy", ["Plum pudding", "Hot fudge"])
    id = room.invite(room.ann, "Bo")
    wait(168h)
    expect room.invite(cy, "Ann") fails e and e.message.contains("deadline has passed")
    room.bo.send(Server.invitations.accept(id))
  })
}

test "a writer who has been disabled isn't matched until they're back" with scenarios {
  play(() => {
    room = room_with_leftovers()
    (id, bo_id) = (room.invite(room.bo, "Ann"), room.id_of(room.ann, "Bo"))
    room.editor.send(Server.people.set_disabled(bo_id, true))
    expect room.matches_of(room.ann).is_empty()
    expect room.ann.send(Server.invitations.accept(id)) fails e
      and e.message.contains("has left the paper")

    room.editor.send(Server.people.set_disabled(bo_id, false))
    expect room.matches_of(room.ann) == ["Bo"]
    room.ann.send(Server.invitations.accept(id))
  })
}

// ## Through the page

test "a writer chooses the pairs, and their partner accepts" with scenarios, test_tabs {
  play(() => {
    room = room_with_leftovers()
    add_answers(room.ann, room.theme, ["Plum pudding"])
    ann = room.ann.open_tab("/themes/{room.theme}")
    ann.click("Invite Bo")
    expect ann.texts(css("legend")) == ["11 letters", "9 letters"]
    expect ann.texts(css(".choice .caption"))
      == ["Piece of cake", "Plum pudding", "Hidden", "Easy as pie", "Hidden"]
    ann.click(css(".choice", showing: "Piece of cake"))
    expect ann.is_visible("An answer of 11 letters has no pair.")
      and ann.is_disabled("Send invitation")
    ann.click(css(".choice", showing: "Plum pudding"))
    expect ann.is_visible("That makes 2 pairs.")
    ann.click("Send invitation")
    expect ann.is_visible("Waiting for Bo to reply") and not ann.is_visible("Accept invitation")

    bo = room.bo.open_tab("/themes/{room.theme}")
    bo.click("See your invitation with Ann")
    expect bo.texts(css(".pair .length")) == ["11", "9"]
      and bo.count(css(".pair .squares-blue > span")) == 20
    expect not bo.received_text().contains("Plum") and not ann.received_text().contains("cookie")
    expect bo.texts(css(".key-yellow")) == ["Bo"] and bo.texts(css(".key-blue")) == ["Ann"]
    bo.click("Accept invitation")

    all: List<Text> = ["Plum pudding", "Tough cookie", "Easy as pie", "Humble pie"]
    expect bo.texts(css(".pair .caption")) == all
    expect becomes_true(15s, () => ann.texts(css(".pair .caption")) == all)
    expect ann.texts(css(".pair .squares-yellow > span")).join("") == "PLUMPUDDINGEASYASPIE"
    expect bo.texts(css(".pair .squares-yellow > span")).join("") == "TOUGHCOOKIEHUMBLEPIE"

    ann.click("Desserts")
    expect ann.texts(css(".answer .length")) == ["11", "8", "11", "9"]
    expect ann.count("In a set") == 2 and not ann.is_visible("Remove Plum pudding")
  })
}

test "a writer who accepts just too late is told why" with scenarios, test_tabs {
  play(() => {
    room = room_with_leftovers()
    id = room.invite(room.ann, "Bo")
    (ann, bo) = (room.ann.open_tab("/sets/{id}"), room.bo.open_tab("/sets/{id}"))
    bo.set_network(:late_request(2s))
    bo.click("Accept invitation")
    ann.click("Withdraw invitation")
    expect becomes_true(15s, () => bo.is_visible("This invitation was withdrawn."))
    expect becomes_true(15s, () => bo.is_visible("Ann withdrew this invitation"))
    expect not bo.received_text().contains("Piece of cake")
  })
}

test "a writer is warned that removing an answer ends an invitation" with scenarios, test_tabs {
  button = each("Remove Easy as pie", "Edit Easy as pie")
  play(() => {
    room = room_with_leftovers()
    _ = room.invite(room.bo, "Ann")
    tab = room.ann.open_tab("/themes/{room.theme}")
    tab.click(button)
    expect tab.is_visible("Changing this answer ends the open invitation that it's in.")
  })
}

test "a new clue ends an invitation, but saving an answer unchanged doesn't"
    with scenarios, test_tabs {
  play(() => {
    room = room_with_four_pies(apple_clue: "")
    id = room.invite(room.ann, "Bo Park")
    tab = room.ann.open_tab("/themes/{room.theme}")
    tab.click("Edit Apple pie")
    tab.click("Save")
    expect tab.count(css("dialog")) == 0 and stage_of(room.ann, id) is :invited

    tab.click("Edit Apple pie")
    tab.type(css("dialog input:not(#edited-answer)"), "Fall dessert")
    tab.click("Save")
    expect tab.texts(css(".answer .caption")) == ["Cherry pie", "Apple pie · Fall dessert"]
    expect tab.texts(css(".matches .entry > span:first-child")) == ["Bo Park · 2 pairs"]
    expect room.bo.send(Server.invitations.accept(id)) fails e and e.message.contains("has lapsed")

    tab.visit("/sets/{id}")
    expect tab.is_visible("This invitation has lapsed")
    expect tab.texts(css(".pair .caption")) == ["Cherry pie", "Hidden", "Apple pie", "Hidden"]
  })
}

test "the form won't send one pair, or a set by one writer" with scenarios, test_tabs {
  play(() => {
    room = room_with_leftovers()
    cy = room.writer("Cy", ["Pie", "Jam", "Cake", "Tart", "Hot fudge"])
    tab = cy.open_tab("/themes/{room.theme}/invite/{room.id_of(cy, "Ann")}")
    expect tab.is_visible("That makes 3 pairs.")
    for caption in ["Hot fudge", "Hidden"] { tab.click(css(".choice", showing: caption)) }
    expect tab.is_visible("Choose an answer from each of you.")
      and tab.is_disabled("Send invitation")
    for caption in ["Pie", "Jam"] { tab.click(css(".choice", showing: caption)) }
    expect tab.is_visible("Choose at least two pairs.") and tab.is_disabled("Send invitation")
  })
}

test "each writer is told who declined" with scenarios, test_tabs {
  play(() => {
    room = room_with_leftovers()
    address = "/sets/{room.invite(room.ann, "Bo")}"
    bo = room.bo.open_tab(address)
    bo.click("Decline")
    expect bo.is_visible("You declined") and room.ann.open_tab(address).is_visible("Bo declined")
    expect not bo.is_visible("Copy as text") and not bo.is_visible("Send")
  })
}
