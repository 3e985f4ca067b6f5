import tasks
import test_tabs { css }
import server/scenarios { becomes_true }
import ./answers { Words }
import ./invitations
import ./main { play }
import ./scenes/newsroom { room_with_four_pies, room_with_leftovers }
import ./scenes/steps {
  add_answers, answer_id, leave, seen_by, sign, stage_of, texts_in, to_leave, to_sign,
}
import ./sets

test "a set goes to the editor when both have signed, and not before" with scenarios, test_tabs {
  play(() => {
    room = room_with_leftovers()
    id = room.draft()
    (ann, bo) = (room.ann.open_tab("/sets/{id}"), room.bo.open_tab("/sets/{id}"))
    ann.click("Sign the set")
    expect ann.is_visible("Waiting for Bo to sign") and not ann.is_visible("Sign the set")
    sign(room.ann, id)
    expect texts_in(room.editor, id) fails e and e.kind is :not_found

    expect becomes_true(15s, () => bo.is_visible("Ann has signed"))
    bo.click("Sign and send to the editor")
    expect bo.is_visible("With the editor")
    expect room.editor.open_tab("/sets/{id}").texts(css("h1")) == ["Ann and Bo"]
    expect texts_in(room.editor, id)
      == ["Piece of cake", "Tough cookie", "Easy as pie", "Humble pie"]
  })
}

test "two signatures at once send the set" with scenarios {
  play(() => {
    room = room_with_leftovers()
    (id, writers) = (room.draft(), [room.ann, room.bo])
    signing = Server.drafts.sign(to_sign(room.ann, id))
    replies = simulate(only: [], () => tasks.map_index(2, i => writers[i].post_call(signing)))
    expect replies.all(reply => reply.status() == 200) and stage_of(room.ann, id) is :submitted
  })
}

test "dropping a pair frees its answers, and takes off the signature" with scenarios, test_tabs {
  play(() => {
    room = room_with_leftovers()
    id = room.draft_of_three()
    sign(room.bo, id)
    tab = room.ann.open_tab("/sets/{id}")
    tab.click("Drop the pair with Easy as pie")
    tab.click("Drop it")
    expect tab.texts(css(".pair .length")) == ["11", "6"] and tab.count(css(".pair > button")) == 0
    room.bo.send(Server.answers.remove(answer_id(room.bo, room.theme, "Humble pie")))

    tab.click("Sign the set")
    expect stage_of(room.bo, id) is :drafting
  })
}

test "nobody signs a set that has changed since they saw it" with scenarios {
  play(() => {
    room = room_with_leftovers()
    id = room.draft_of_three()
    before = to_sign(room.bo, id)
    room.ann.send(
      Server.drafts.drop_pair(seen_by(room.ann, id), answer_id(room.ann, room.theme, "Mud pie"))
    )
    sign(room.ann, id)
    expect room.bo.send(Server.drafts.sign(before)) fails e and e.code == "changed_elsewhere"
    expect stage_of(room.bo, id) is :drafting
  })
}

test "a pair can't be dropped if that would leave one pair, or one writer" with scenarios {
  play(() => {
    room = room_with_leftovers()
    cy = room.writer("Cy", ["Pie", "Jam", "Cake", "Tart", "Hot fudge"])
    id = room.invite(room.ann, "Cy")
    cy.send(Server.invitations.accept(id))
    expect cy.send(Server.sets.one(id)).pairs.map(pair => pair.may_drop) == [false, true, true]

    (anns, cake, pie) = (
      answer_id(room.ann, room.theme, "Cutie pie"),
      answer_id(cy, room.theme, "Cake"),
      answer_id(cy, room.theme, "Pie"),
    )
    expect cy.send(Server.drafts.drop_pair(seen_by(cy, id), anns)) fails e
      and e.message.contains("from each of you")
    cy.send(Server.drafts.drop_pair(seen_by(cy, id), cake))
    expect cy.send(Server.drafts.drop_pair(seen_by(cy, id), pie)) fails e
      and e.message.contains("two pairs")
  })
}

test "a writer who leaves takes the set off the desk, and frees its answers"
    with scenarios, test_tabs {
  play(() => {
    room = room_with_leftovers()
    id = room.submission()
    tab = room.bo.open_tab("/sets/{id}")
    tab.click("Leave this set")
    tab.click("Leave")
    expect tab.is_visible("This set was broken up")
    expect room.matches_of(room.ann) == ["Bo"]
    expect texts_in(room.editor, id) fails e and e.kind is :not_found
  })
}

test "a former partner doesn't see what an answer is changed to" with scenarios {
  play(() => {
    room = room_with_leftovers()
    id = room.draft()
    leave(room.ann, id)
    cake = answer_id(room.ann, room.theme, "Piece of cake")
    room.ann.send(Server.answers.replace(cake, Words { text: "Plum pudding", clue: "" }))
    expect texts_in(room.bo, id)[0] == "Piece of cake"
  })
}

test "only its writers work on a set, and only once they've agreed" with scenarios {
  play(() => {
    room = room_with_leftovers()
    id = room.invite(room.ann, "Bo")
    expect sign(room.ann, id) fails e and e.message.contains("hasn't been accepted")

    room.bo.send(Server.invitations.accept(id))
    room.sign_both(id)
    (seen, stranger) = (seen_by(room.ann, id), room.writer("Cy", []))
    dropping = Server.drafts.drop_pair(seen, seen.value.answer_ids[0])
    for change in [
      Server.drafts.sign(to_sign(room.ann, id)),
      Server.drafts.leave(to_leave(room.ann, id)),
      copy dropping,
    ] {
      expect stranger.send(change) fails e and e.kind is :not_found
      expect room.editor.send(change) fails e and e.kind is :forbidden
    }

    expect room.ann.send(dropping) fails e and e.message.contains("already gone to the editor")
  })
}

test "the grid has each pair in opposite rows" with scenarios, test_tabs {
  play(() => {
    room = room_with_leftovers()
    tab = room.ann.open_tab("/sets/{room.draft()}")
    expect tab.texts(css(".sketch text")).join("") == "PIECEOFCAKETOUGHCOOKIEEASYASPIEHUMBLEPIE"
    for square in [
      `.yellow[x="0"][y="2"][width="11"]`,
      `.blue[x="4"][y="12"][width="11"]`,
      `.yellow[x="6"][y="5"][width="9"]`,
      `.blue[x="0"][y="9"][width="9"]`,
      `.block[x="11"][y="2"]`,
      `.block[x="9"][y="9"]`,
    ] {
      expect tab.count(css(".sketch {square}")) == 1
    }
  })
}

test "the grid has just the four longest of five pairs" with scenarios, test_tabs {
  play(() => {
    room = room_with_four_pies(apple_clue: "")
    add_answers(room.ann, room.theme, ["Pumpkin pie", "Lime pie", "Mud pie"])
    add_answers(room.bo, room.theme, ["Rhubarb pie", "Pork pie", "Pot pie"])
    tab = room.ann.open_tab("/sets/{room.draft()}")
    expect tab.texts(css(".pair .length")) == ["10", "9", "8", "7", "6"]
    expect tab.is_visible("One way to place the 4 longest pairs in a 21 × 21 puzzle.")
    expect tab.texts(css(".sketch text")).join("")
      == "PUMPKINPIERHUBARBPIECHERRYPIEHUMBLEPIEAPPLEPIEPECANPIELIMEPIEPORKPIE"
  })
}
