// Whatever people do, in whatever order, the brief's promises hold of what they're then shown.
import server/scenarios { TestClient }
import ./answers
import ./desk
import ./drafts
import ./invitations
import ./main { play }
import ./my_sets
import ./scenes/newsroom { Newsroom, room_with_leftovers }
import ./scenes/steps { add_answers, leave, seen_by, sign, stage_of }

// `advance` is whichever of accepting and signing comes next. `finish` has everyone do that twice,
// so that many sets reach the editor.
type Action =
  | invite
  | advance
  | finish
  | decline
  | withdraw
  | drop_pair
  | leave
  | accept
  | pass
  | remove

type WriterNumber = Int where 0 <= it < 3

// `choice` picks the partner, the set or the answer.
data Step { writer: WriterNumber, action: Action, choice: u8 }

fn pick<T: Copy + Owned>(items: [T], choice: u8) -> T? {
  if items.is_empty() { none } else { items[Int(choice) % items.size] }
}

fn take_step(room: Newsroom, writers: [TestClient], step: Step) {
  writer = writers[step.writer]
  if step.action is :remove {
    answer = pick(writer.send(Server.answers.mine(room.theme)), step.choice) else return
    return writer.send(Server.answers.remove(answer.id))
  }

  open =
    writer.send(Server.my_sets.list()).filter(set => set.stage is :invited | :drafting | :submitted)
  if step.action is :invite or open.is_empty() {
    _ = room.invite(writer, pick(room.matches_of(writer), step.choice) else return)
    return
  }

  id = (pick(open, step.choice) else never).id
  seen = seen_by(writer, id)
  match step.action {
    :advance => advance(writer, id)
    :finish => for _ in 0..2 {
      for anyone in writers {
        advance(anyone, id) catch _ {}
      }
    }
    :decline => writer.send(Server.invitations.decline(id))
    :withdraw => writer.send(Server.invitations.withdraw(id))
    :drop_pair => writer.send(Server.drafts.drop_pair(seen, seen.value.answer_ids[0]))
    :leave => leave(writer, id)
    :accept => room.editor.send(Server.desk.decide(seen, :accept, ""))
    :pass => room.editor.send(Server.desk.decide(seen, :pass, ""))
    :invite | :remove => never
  }
}

fn advance(writer: TestClient, id: Str) {
  if stage_of(writer, id) is :invited { return writer.send(Server.invitations.accept(id)) }
  sign(writer, id)
}

fn check_sets_of(writer: TestClient) {
  var in_use = Set<Text>()
  for listed in writer.send(Server.my_sets.list()) {
    pairs = writer.send(Server.sets.one(listed.id)).pairs
    expect pairs.size >= 2 and pairs.all(pair => pair.first.length == pair.second.length)
    for answer in pairs.flat_map(pair => [pair.first, pair.second]) {
      is_agreed = listed.stage is :drafting | :dissolved | :submitted | :accepted | :passed
      expect (answer.words is not none) == (answer.is_yellow or is_agreed)
      if listed.stage is :drafting | :submitted | :accepted { expect in_use.add(answer.id) }
    }
  }
}

test "no order of steps reuses an answer, shows one early or breaks the server" (steps: List<Step>)
    with scenarios {
  set_time_limit(5m)
  play(() => {
    room = room_with_leftovers()
    add_answers(room.bo, room.theme, ["Hot fudge", "Piece of cake"])
    writers = [
      room.ann,
      room.bo,
      room.writer("Cy", ["Plum pudding", "Cutie pie", "Fudge it up", "Sweet nothing"]),
    ]
    for step in steps[..min(steps.size, 25)] {
      take_step(room, writers, step) catch e { expect e.kind is :invalid | :forbidden | :not_found }
      for writer in writers { check_sets_of(writer) }
    }
  })
}

test "a crash or a bad disk never leaves an invitation half accepted" with scenarios {
  play(() => {
    room = room_with_leftovers()
    _ = room.writer("Cy", ["Plum pudding", "Hot fudge"])
    (with_bo, with_cy) = (room.invite(room.ann, "Bo"), room.invite(room.ann, "Cy"))
    same_call = room.bo.with_header("idempotency-key", "accepting")
    _ = simulate(() => same_call.post_call(Server.invitations.accept(with_bo)))
    stages = (stage_of(room.ann, with_bo), stage_of(room.ann, with_cy))
    expect stages is (:invited, :invited) | (:drafting, :lapsed)

    same_call.send(Server.invitations.accept(with_bo))
    expect stage_of(room.ann, with_bo) is :drafting and stage_of(room.ann, with_cy) is :lapsed
  })
}
