// A set shows its writers' current names until its first signature, which fixes both.
import tasks
import test_tabs { css }
import server/scenarios { Checkpoint, becomes_true, checkpoint, kill, last_as_reply, start, wait }
import ./desk
import ./drafts
import ./main { play }
import ./messages
import ./my_sets
import ./scenes/accounts { rename_to }
import ./scenes/newsroom { Newsroom, room_with_four_pies }
import ./scenes/steps { leave, seen_by, sign, stage_of, to_sign }
import ./sets

test "a signed set keeps its names through renames and a restart" with scenarios, test_tabs {
  play(() => {
    room = room_with_four_pies()
    id = room.draft()
    sign(room.ann, id)
    rename_to(room.bo, "Robert Park")
    tab = room.bo.open_tab("/sets/{id}")
    expect tab.texts(css("h1")) == ["Bo Park and Ann Lee"]
    tab.click("Sign and send to the editor")

    since = checkpoint()
    room.decide(id, :accept)
    rename_to(room.ann, "A. Lee")
    wait(1m)
    kill()
    start([])

    desk = room.editor.open_tab("/desk")
    desk.click("Ann Lee and Bo Park")
    expect desk.texts(css("h1")) == ["Ann Lee and Bo Park"]
    expect room.ann.open_tab("/sets").is_visible("with Bo Park")
    expect room.bo.open_tab("/sets").is_visible("with Ann Lee")
    for name in ["ann", "bo"] {
      mail = last_as_reply(since.outgoing_calls("MAIL {name}@school.example")).body
      expect mail.contains("has decided") and mail.contains("by Ann Lee and Bo Park")
    }

    desk.click("People")
    expect desk.is_visible("A. Lee") and desk.is_visible("Robert Park")
  })
}

test "nobody signs names that they haven't seen, and dropping a pair frees them"
    with scenarios, test_tabs {
  play(() => {
    room = room_with_four_pies()
    id = room.draft_of_three()
    ann = room.ann.open_tab("/sets/{id}")
    ann.set_network(:late_request(2s))
    ann.click("Sign the set")
    rename_to(room.bo, "Robert Park")
    wait(5s)
    ann.set_network(:ok)
    expect ann.has_text(css("body"), "changed")
      and not room.ann.send(Server.sets.one(id)).yellow.has_signed
    expect becomes_true(15s, () => ann.texts(css("h1")) == ["Ann Lee and Robert Park"])
    ann.click("Sign the set")
    expect ann.is_visible("Waiting for Robert Park to sign")

    rename_to(room.bo, "Rob Park")
    bo = room.bo.open_tab("/sets/{id}")
    expect bo.texts(css("h1")) == ["Robert Park and Ann Lee"]
    bo.click("Drop the pair with Mud pie")
    bo.click("Drop it")
    expect bo.is_visible("You're working together")
      and bo.texts(css("h1")) == ["Rob Park and Ann Lee"]
  })
}

test "a name that changes on an open page stops a signature, but not a writer who leaves"
    with scenarios, test_tabs {
  is_signing = each(true, false)
  play(() => {
    room = room_with_four_pies()
    tab = room.ann.open_tab("/sets/{room.draft()}")
    rename_to(room.bo, "Ann Lee is a fraud")
    wait(5s)
    if is_signing {
      tab.click("Sign the set")
      expect tab.has_text(css("body"), "changed") and tab.is_visible("You're working together")
    } else {
      tab.click("Leave this set")
      tab.click("Leave")
      expect tab.is_visible("This set was broken up")
    }
  })
}

test "a signature that races a rename is refused, or fixes the name that was seen" with scenarios {
  play(() => {
    room = room_with_four_pies()
    id = room.draft()
    signing = Server.drafts.sign(to_sign(room.ann, id))
    (reply, _) = simulate(only: [], () => {
      tasks.all(() => room.ann.post_call(signing), () => rename_to(room.bo, "Robert Park"))
    })

    set = room.ann.send(Server.sets.one(id))
    expect if set.yellow.has_signed {
      reply.status() == 200 and set.blue.name == "Bo Park"
    } else {
      reply.contains("changed_elsewhere") and set.blue.name == "Robert Park"
    }
  })
}

// ## Against a model

type Move = ann_signs | bo_signs | drop_pair | leave | accept | pass

fn make(room: Newsroom, id: Str, move: Move) {
  match move {
    :ann_signs => sign(room.ann, id)
    :bo_signs => sign(room.bo, id)
    :drop_pair => {
      seen = seen_by(room.ann, id)
      room.bo.send(Server.drafts.drop_pair(seen, seen.value.answer_ids[0]))
    }
    :leave => leave(room.ann, id)
    :accept => room.decide(id, :accept)
    :pass => room.decide(id, :pass)
  }
}

// Reads the names back from each query and mail that has them.
fn expect_names(room: Newsroom, id: Str, names: List<Text>, since: Checkpoint) {
  for at, writer in [room.ann, room.bo] {
    set = writer.send(Server.sets.one(id))
    expect set.yellow.name == names[at] and set.blue.name == names[1 - at]
    expect writer.send(Server.my_sets.list())[0].partner_name == names[1 - at]
    expect writer.send(Server.messages.list(id)).map(it => it.author) == names
  }

  byline = names.join(" and ")
  if stage_of(room.ann, id).is_with_editor {
    set = room.editor.send(Server.sets.one(id))
    expect set.yellow.name == names[0] and set.blue.name == names[1]
    expect Text(room.editor.send(Server.desk.list())[0].writers) == byline
  }

  wait(10s)
  for mail in since.outgoing_calls("MAIL").filter(it => it.body.contains(id)) {
    expect mail.body.lines().has("Desserts, by {byline}")
  }
}

test "whenever its writers rename themselves, a set has the names of its first signature"
    with scenarios {
  set_time_limit(2m)
  lives: List<List<Move>> = [
    [:leave],
    [:ann_signs, :leave],
    [:ann_signs, :ann_signs, :bo_signs, :accept],
    [:bo_signs, :ann_signs, :pass],
    [:bo_signs, :ann_signs, :leave],
    [:ann_signs, :drop_pair, :leave],
    [:ann_signs, :drop_pair, :bo_signs, :ann_signs, :accept],
    [:drop_pair, :bo_signs, :ann_signs, :accept],
  ]

  moves = lives[each(0..8)]
  play(() => {
    room = room_with_four_pies()
    id = room.draft_of_three()
    for writer in [room.ann, room.bo] { writer.send(Server.messages.send(id, "Hello")) }
    wait(10s)

    var current: List<Text> = ["Ann Lee", "Bo Park"], signed: List<Text>? = none
    for at, move in moves {
      since = checkpoint()
      make(room, id, move)
      if move is :ann_signs | :bo_signs and signed is none { signed = current }
      if move is :drop_pair { signed = none }
      expect_names(room, id, signed else current, since)

      current = ["Ann {at}", "Bo {at}"]
      rename_to(room.ann, current[0])
      rename_to(room.bo, current[1])
      expect_names(room, id, signed else current, checkpoint())
    }
  })
}
