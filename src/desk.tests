import tasks
import test_tabs { css }
import server/scenarios { anonymous, becomes_true, checkpoint, kill, start, wait }
import ./drafts
import ./main { play }
import ./my_sets
import ./people
import ./reset
import ./scenes/accounts { invited, mailed_code, rename_to }
import ./scenes/newsroom { Newsroom, room_with_leftovers }
import ./scenes/steps { add_answers, leave, post_theme, seen_by, stage_of, to_leave }
import ./sets

test "an editor accepts a set, and its writers read the note" with scenarios, test_tabs {
  play(() => {
    room = room_with_leftovers()
    tab = room.editor.open_tab("/desk")
    id = room.draft()
    expect tab.is_visible("No set has been sent in yet.")
    room.sign_both(id)
    expect becomes_true(15s, () => tab.is_visible("Ann and Bo"))
    tab.click("Ann and Bo")
    tab.click("Copy as text")
    expect tab.copied() == """
      Desserts, by Ann and Bo

      PIECEOFCAKE (11)
      TOUGHCOOKIE (11)

      EASYASPIE (9)
      HUMBLEPIE (9)
      """

    tab.click("Accept set")
    tab.type("Note to the writers (optional)", "Runs on Friday.")
    tab.click("Accept it")
    expect tab.is_visible("Accepted for the paper") and not tab.is_visible("Accept it")

    bo = room.bo.open_tab("/sets/{id}")
    expect bo.texts(css("blockquote p")) == ["Runs on Friday."]
      and not bo.is_visible("Leave this set")
  })
}

test "an accepted set keeps its answers for good, even through a restart" with scenarios {
  play(() => {
    room = room_with_leftovers()
    (cy, id) = (room.writer("Cy", ["Plum pudding", "Fudge it up"]), room.submission())
    room.decide(id, :accept)
    kill()
    start([])

    seen = seen_by(room.ann, id)
    expect room.matches_of(cy).is_empty()
    expect leave(room.ann, id) fails e and e.message.contains("already accepted")
    expect room.editor.send(Server.desk.decide(seen, :pass, "")) fails e
      and e.message.contains("already accepted")
  })
}

test "two writers who swap their answers can't have the same set accepted again"
    with scenarios, test_tabs {
  play(() => {
    room = room_with_leftovers()
    _ = room.accepted_set()
    add_answers(room.ann, room.theme, ["Tough cookie", "Humble pie"])
    add_answers(room.bo, room.theme, ["PIECE-OF-CAKE", "Easy as pie"])

    // The refusal still has the names that the first set was signed with.
    rename_to(room.bo, "Robert")
    id = room.submission()

    tab = room.editor.open_tab("/desk/{id}")
    tab.click("Accept set")
    tab.click("Accept it")
    expect stage_of(room.editor, id) is :submitted
    expect tab.has_text(css("dialog"), "already in an accepted set on this theme, by Ann and Bo")

    tab.click("Cancel")
    tab.click("Pass")
    tab.click("Pass on it")
    expect stage_of(room.editor, id) is :passed
  })
}

// Has Cy and Di send in a set whose answers are new, apart from the one that's given.
fn rival_submission(room: Newsroom, text: Str) -> Text {
  room.rivals([text, "Hot fudge"], ["Plum pudding", "Eye candy"]).submission()
}

test "a set is accepted if it only shares an answer with one that's waiting, or on another theme"
    with scenarios {
  play(() => {
    room = room_with_leftovers()
    (first, _) = (room.submission(), rival_submission(room, "Piece of cake"))
    elsewhere = Newsroom { ..room, theme: post_theme(room.editor, "Idioms") }
    add_answers(room.ann, elsewhere.theme, ["Easy as pie", "Piece of cake"])
    add_answers(room.bo, elsewhere.theme, ["Tough cookie", "Humble pie"])
    for id in [first, elsewhere.submission()] { room.decide(id, :accept) }
  })
}

test "two editors who accept two sets at once only get both if they share no answer"
    with scenarios {
  (text, accepted_count) = each(("Piece of cake", 1), ("Baked Alaska", 2))
  play(() => {
    room = room_with_leftovers()
    ids = [room.submission(), rival_submission(room, text)]
    editors = [room.editor, invited("ed", :editor).0]
    moves = ids.map(id => Server.desk.decide(seen_by(room.editor, id), :accept, ""))
    replies = simulate(only: [], () => tasks.map_index(2, i => editors[i].post_call(moves[i])))
    expect replies.count(reply => reply.contains("already in an accepted set"))
      == 2 - accepted_count
    expect ids.count(id => stage_of(room.editor, id) is :accepted) == accepted_count
  })
}

test "an editor who passes on a set frees its answers" with scenarios, test_tabs {
  play(() => {
    room = room_with_leftovers()
    tab = room.editor.open_tab("/sets/{room.submission()}")
    tab.click("Pass")
    tab.click("Pass on it")
    expect tab.is_visible("The editor passed on this set") and room.matches_of(room.ann) == ["Bo"]
  })
}

test "the desk lists the longest wait first, and decided sets last" with scenarios, test_tabs {
  play(() => {
    room = room_with_leftovers()
    room.decide(room.submission(), :pass)
    wait(1h)
    _ = room.submission()
    wait(1h)
    add_answers(room.bo, room.theme, ["Hot fudge"])
    _ = room.couple(room.writer("Cy", ["Sweet nothing", "Apple pie"]), room.bo).submission()

    tab = room.editor.open_tab("/desk")
    expect tab.texts(css("tbody .row-link")) == ["Ann and Bo", "Cy and Bo", "Ann and Bo"]
    expect tab.texts(css("tbody .badge")) == ["Waiting", "Waiting", "Passed"]
    expect tab.texts(css("tbody .yellow")) == ["11", "9", "12", "8", "11", "9"]
  })
}

test "a writer can't see the desk or decide, and an editor can't decide on their own set"
    with scenarios, test_tabs {
  play(() => {
    room = room_with_leftovers()
    (ed, _) = invited("ed", :editor)
    add_answers(ed, room.theme, ["Plum pudding", "Fudge it up"])
    id = room.couple(ed, room.bo).submission()
    deciding = Server.desk.decide(seen_by(ed, id), :accept, "")
    expect room.bo.send(Server.desk.list()) fails e and e.kind is :forbidden
    expect room.bo.send(deciding) fails e and e.kind is :forbidden
    expect ed.send(deciding) fails e and e.message.contains("didn't write it")
    expect not ed.open_tab("/sets/{id}").is_visible("Accept set")
    expect [ed, room.editor].map(it => it.send(Server.my_sets.waiting()).as_editor) == [0, 1]
    room.editor.send(deciding)
  })
}

test "if two editors and a writer all act at once, one of them settles the set" with scenarios {
  play(() => {
    room = room_with_leftovers()
    id = room.submission()
    seen = seen_by(room.ann, id)
    people = [room.editor, invited("ed", :editor).0, room.ann]
    moves = [
      Server.desk.decide(seen, :accept, ""),
      Server.desk.decide(seen, :pass, ""),
      Server.drafts.leave(to_leave(room.ann, id)),
    ]
    statuses =
      simulate(only: [], () => tasks.map_index(3, i => people[i].post_call(moves[i]).status()))
    expect statuses.count(status => status == 200) == 1 and statuses.all(status => status < 500)
    expect stage_of(room.ann, id).name
      == ["accepted", "passed", "dissolved"][statuses.find(200) else never]
  })
}

const editor_needed =
  "This set needs another editor, one who didn't write it. An admin can make one under People."

test "writers are told while no other editor could decide on their set" with scenarios, test_tabs {
  play(() => {
    room = room_with_leftovers()
    (admin, (_, cy_id)) = (room.editor, invited("cy"))
    add_answers(admin, room.theme, ["Plum pudding", "Fudge it up"])
    own = room.couple(admin, room.bo)
    id = own.draft()
    tabs = [admin.open_tab("/sets/{id}"), room.bo.open_tab("/sets/{id}")]
    expect not admin.send(Server.sets.needs_editor(id))
    own.sign_both(id)
    expect becomes_true(15s, () => tabs.all(tab => tab.is_visible(editor_needed)))
    expect room.ann.send(Server.sets.needs_editor(id)) fails e and e.kind is :not_found

    admin.send(Server.people.set_role(cy_id, :editor))
    expect becomes_true(15s, () => not tabs.any(tab => tab.is_visible(editor_needed)))
    admin.send(Server.people.set_disabled(cy_id, true))
    expect becomes_true(15s, () => tabs.all(tab => tab.is_visible(editor_needed)))

    // An invited editor can't sign in until they've used their link.
    since = checkpoint()
    admin.send(Server.people.invite("Di", "di@example.com", :editor))
    expect room.bo.send(Server.sets.needs_editor(id))
    anonymous().send(Server.reset.set_password(mailed_code("di", since), "a-password"))
    expect not room.bo.send(Server.sets.needs_editor(id))
  })
}
