// A set whose writer is disabled says so, and isn't sent back.
import tasks
import test_tabs { BrowserTab, css }
import server/scenarios { becomes_true, checkpoint, wait }
import ./answers
import ./desk
import ./main { play }
import ./scenes/accounts { rename_to, signed_in }
import ./scenes/newsroom { room_with_four_pies }
import ./scenes/steps { seen_by, sign, stage_of }
import ./set_rows { Stage }
import ./sets

with scenarios

const notice = "Bo Park's account is disabled, so they can't sign or revise this set."

fn come_to_show(tabs: [BrowserTab], notices: List<Text>) -> Bool {
  becomes_true(15s, () => tabs.all(tab => tab.texts(css(".next-step .alert")) == notices))
}

test "a waiting set says that its writer is disabled, and can't be sent back meanwhile"
    with test_tabs {
  is_enabled_again = each(false, true)
  play(() => {
    room = room_with_four_pies()
    id = room.submission()
    rename_to(room.bo, "Robert Park")
    (editor, ann) = (room.editor.open_tab("/desk/{id}"), room.ann.open_tab("/sets/{id}"))
    wait(1m)
    since = checkpoint()
    room.editor.open_tab("/people").click("Disable bo@school.example")
    expect come_to_show([editor, ann], [notice])
    expect editor.texts(css(".next-step button")) == ["Accept set", "Pass"]

    expect room.send_back(id) fails e and e.kind is :invalid and e.message == notice
    wait(1m)
    expect stage_of(room.ann, id) is :submitted and room.ann.send(Server.sets.one(id)).notes == []
    expect since.outgoing_calls("MAIL").is_empty()

    if is_enabled_again {
      room.editor.send(room.disabling("bo", is_disabled: false))
      expect come_to_show([editor, ann], [])
      editor.click("Send back")
      editor.type("Note to the writers", "One more try?")
      editor.click("Send it back")
      expect editor.is_visible("With its writers")
    } else {
      editor.click("Accept set")
      editor.click("Accept it")
      expect editor.is_visible("Accepted for the paper") and come_to_show([editor, ann], [])
    }
  })
}

test "a set that was sent back says so too, and the other writer can leave or finish it"
    with test_tabs {
  has_bo_signed = each(false, true)
  play(() => {
    room = room_with_four_pies()
    id = room.submission()
    room.send_back(id)
    (editor, ann) = (room.editor.open_tab("/desk/{id}"), room.ann.open_tab("/sets/{id}"))

    // The editor can't tell whether Bo has signed again.
    room.editor.send(room.disabling("bo"))
    unsigned = room.editor.post_call(Server.sets.one(id)).body
    if has_bo_signed {
      room.editor.send(room.disabling("bo", is_disabled: false))
      bo = signed_in("bo", "school.example")
      sign(bo, id)
      room.editor.send(room.disabling("bo"))
    }

    wait(5s)
    expect come_to_show([editor, ann], [notice])
    expect room.editor.post_call(Server.sets.one(id)).body == unsigned

    if has_bo_signed {
      ann.click("Sign and send to the editor")
      expect room.editor.send(Server.desk.list()).map(it => it.status) == [:waiting]
    } else {
      ann.click("Leave this set")
      ann.click("Leave")
      expect ann.is_visible("This set was broken up") and come_to_show([ann], [])
      expect room.ann.send(Server.answers.mine(room.theme)).all(answer => answer.set_id is none)
    }
  })
}

test "an editor who is already writing a note is told, and can't send it" with test_tabs {
  play(() => {
    room = room_with_four_pies()
    tab = room.editor.open_tab("/desk/{room.submission()}")
    tab.click("Send back")
    tab.type("Note to the writers", "One more try?")
    room.editor.send(room.disabling("bo"))
    expect becomes_true(15s, () => tab.has_text(css("dialog"), notice))
    expect tab.is_disabled("Send it back") and tab.value("Note to the writers") == "One more try?"
  })
}

test "only a draft or a waiting set has notices, one for each writer who is disabled" {
  stage = Stage.all[each(0..Stage.all.size)]
  play(() => {
    room = room_with_four_pies()
    id = room.set_at(stage)
    room.editor.send(room.disabling("bo"))
    expect room.ann.send(Server.sets.one(id)).disabled_notices
      == if stage is :drafting | :submitted { [notice] } else { [] }
    if stage is not :submitted { return }

    room.editor.send(room.disabling("ann"))
    anns = notice.replace("Bo Park", "Ann Lee")
    expect room.editor.send(Server.sets.one(id)).disabled_notices == [anns, notice]
    expect room.send_back(id) fails e and e.message == "{anns} {notice}"
    room.editor.send(room.disabling("bo", is_disabled: false))
    expect room.send_back(id) fails e and e.message == anns
    room.decide(id, :pass)
  })
}

test "a set that's sent back as its writer is disabled either goes first, or is refused" {
  first = each(0, 1)
  play(() => {
    room = room_with_four_pies()
    id = room.submission()
    moves = [Server.desk.send_back(seen_by(room.editor, id), "Again"), room.disabling("bo")]
    replies = simulate(
      only: [],
      () => tasks.map([first, 1 - first], at => room.editor.post_call(moves[at])),
    )
    (sending, set) = (replies[first], room.ann.send(Server.sets.one(id)))
    expect set.disabled_notices == [notice]
    expect if set.is_sent_back {
      sending.status() == 200 and set.notes == ["Again"]
    } else {
      sending.contains(notice) and set.notes == []
    }
  })
}
