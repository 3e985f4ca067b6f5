// Takes one set through rounds of revising, signing and sending back, beside a plain model of it.
import calls { Seen }
import tasks
import server/scenarios { TestClient }
import ./answers
import ./desk
import ./drafts
import ./invitations
import ./main { play }
import ./revisions
import ./scenes/newsroom { Newsroom, room_with_four_pies }
import ./scenes/steps {
  add_answers, answer_id, clue_in, id_in, seen_by, set_clue, sign, stage_of, texts_in, to_sign,
}
import ./sets { ShownAnswer, Signing, Terms }

with scenarios

// `sign_late` and `accept_late` come from the screen that someone had at their last `look`.
type Action = sign | sign_both | swap | clue | send_back | accept_late | sign_late | look
type Choice = Int where 0 <= it < 3
data Step { is_ann: Bool, action: Action, choice: Choice }

// Ann's and then Bo's answers of 8 letters. Both have thought of the last.
const spares: List<List<Text>> = [
  ["Apple pie", "Peach pie", "Lemon pie"],
  ["Pecan pie", "Mince pie", "Lemon pie"],
]

// `texts` is Ann's and Bo's answer in the pair of 8, and `clues` goes by writer and answer.
data Model {
  texts: List<Text> = ["Apple pie", "Pecan pie"],
  clues: Map<(Int, Text), Text> = Map(),
  signed: List<Bool> = [false, false],
  is_accepted: Bool = false,
  sent_back: List<List<Text>> = [],
}

fn Model.is_draft(self) -> Bool { @signed.has(false) }
fn Model.is_waiting(self) -> Bool { not @is_draft() and not @is_accepted }
fn Model.clue(self, at: Int) -> Text { @clues.get((at, @texts[at])) else "" }

fn Model.words(self) -> List<Text> {
  ["Cherry pie/", "Humble pie/", "{@texts[0]}/{@clue(0)}", "{@texts[1]}/{@clue(1)}"]
}

fn words_in(answers: [ShownAnswer]) -> List<Text> {
  answers.map(it => Text("{it.words?.text else "?"}/{it.words?.clue else "?"}"))
}

fn expect_as_modeled(room: Newsroom, id: Str, model: Model) {
  for at, writer in [room.ann, room.bo] {
    set = writer.send(Server.sets.one(id))
    expect words_in(set.pairs.flat_map(it => [it.first, it.second])) == model.words()
    expect set.yellow.has_signed == model.signed[at] and set.earlier_answers.is_empty()
    taken = writer.send(Server.answers.mine(room.theme)).filter(it => it.set_id == id)
    expect taken.size == 2 and taken[1].words.text == model.texts[at]
  }

  last_sent_back = model.sent_back.last() else []
  if model.is_draft() and last_sent_back.is_empty() {
    expect texts_in(room.editor, id) fails e and e.kind is :not_found
    return
  }

  set = room.editor.send(Server.sets.one(id))
  shown = (words_in(set.pairs.flat_map(it => [it.first, it.second])), words_in(set.earlier_answers))
  expect shown
    == if model.is_draft() { (last_sent_back, []) } else { (model.words(), last_sent_back) }
  expect set.notes.size == model.sent_back.size
  expect (set.terms.stage is :accepted) == model.is_accepted
}

data Screen { signing: Seen<Signing>, terms: Seen<Terms>, model: Model }

fn look(room: Newsroom, id: Str, model: Model) -> Screen {
  Screen { signing: to_sign(room.ann, id), terms: seen_by(room.ann, id), model }
}

fn goes_through(call: fn() fails calls.CallError) -> Bool {
  call() catch e {
    expect e.kind is :invalid | :not_found
    return false
  }

  true
}

fn take_step(room: Newsroom, id: Str, step: Step, edit model: Model, edit screen: Screen) {
  (at, writer) = if step.is_ann { (0, room.ann) } else { (1, room.bo) }
  is_same = screen.model.words() == model.words() and screen.model.sent_back == model.sent_back
  match step.action {
    :look => screen = look(room, id, model)
    :sign => {
      expect goes_through(() => sign(writer, id)) == model.is_draft()
      model.signed[at] = true
    }
    :sign_both => for is_ann in [step.is_ann, not step.is_ann] {
      take_step(room, id, Step { ..step, is_ann, action: :sign }, edit model, edit screen)
    }
    :sign_late => if goes_through(() => writer.send(Server.drafts.sign(screen.signing))) {
      expect is_same and model.is_draft()
      model.signed[at] = true
    }
    :swap => {
      text = spares[at][step.choice]
      is_allowed = model.is_draft() and not model.texts.has(text)
      expect goes_through(() => room.swap(writer, id, model.texts[at], text)) == is_allowed
      if is_allowed {
        model.texts[at] = text
        model.signed = [false, false]
      }
    }
    :clue => {
      clue = "?".repeat(step.choice)
      expect goes_through(() => set_clue(writer, id, model.texts[at], clue)) == model.is_draft()
      if model.is_draft() and clue != model.clue(at) {
        model.clues[(at, copy model.texts[at])] = clue
        model.signed = [false, false]
      }
    }
    :send_back => {
      expect goes_through(() => room.send_back(id)) == model.is_waiting()
      if model.is_waiting() {
        model.sent_back.push(model.words())
        model.signed = [false, false]
      }
    }
    :accept_late => {
      is_allowed = is_same and screen.model.is_waiting() and model.is_waiting()
      expect goes_through(() => room.editor.send(Server.desk.decide(screen.terms, :accept, "")))
        == is_allowed
      if is_allowed { model.is_accepted = true }
    }
  }
}

test "through any steps, everyone reads what the model says" (
  steps: List<Step>,
  starts_sent_back: Bool,
) {
  set_time_limit(5m)
  play(() => {
    room = room_with_four_pies()
    id = room.draft()
    for at, writer in [room.ann, room.bo] {
      add_answers(writer, room.theme, spares[at][1..].map(it => Str(it)))
    }

    var model = Model {}
    model.clues[(0, "Apple pie")] = "Fall dessert"
    var screen = look(room, id, model)
    opening: List<Action> = if starts_sent_back { [:sign_both, :look, :send_back] } else { [] }
    first_steps = opening.map(action => Step { is_ann: true, action, choice: 0 })
    for step in first_steps + steps[..min(steps.size, 25)] {
      take_step(room, id, step, edit model, edit screen)
      expect_as_modeled(room, id, model)
    }
  })
}

// ## Races

// Sends the calls all at once, and says which were taken. `first` is the one that's sent first.
fn race(moves: [(TestClient, calls.ExportCall<()>)], first: Int) -> List<Bool> {
  order = List.filled_by(moves.size, at => (at + first) % moves.size)
  statuses = simulate(
    only: [],
    () => tasks.map(order, at => (at, moves[at].0.post_call(moves[at].1).status())),
  )
  expect statuses.all(it => it.1 < 500)
  statuses.sorted().map(it => it.1 == 200)
}

test "a second signature that races a swap and a clue only sends what both had signed" {
  first = each(0..3)
  play(() => {
    room = room_with_four_pies()
    id = room.draft()
    add_answers(room.ann, room.theme, ["Peach pie"])
    sign(room.ann, id)
    (apple, peach) =
      (id_in(room.ann, id, "Apple pie"), answer_id(room.ann, room.theme, "Peach pie"))
    made = race(
      [
        (room.bo, Server.drafts.sign(to_sign(room.bo, id))),
        (room.ann, Server.revisions.swap(id, apple, peach)),
        (room.bo, Server.revisions.set_clue(id, id_in(room.bo, id, "Pecan pie"), "Nutty")),
      ],
      first,
    )

    expect made == [true, false, false] or made == [false, true, true]
    expect (stage_of(room.ann, id) is :submitted) == made[0]
    expect texts_in(room.bo, id)[2] == if made[0] { "Apple pie" } else { "Peach pie" }
    expect clue_in(room.ann, id, "Pecan pie") == if made[0] { "" } else { "Nutty" }
  })
}

test "an answer that's swapped in, agreed elsewhere and removed at once goes just one way" {
  first = each(0..3)
  play(() => {
    room = room_with_four_pies()
    id = room.draft()
    add_answers(room.ann, room.theme, ["Peach pie", "Banana pie"])
    cy = room.writer("Cy", ["Lemon pie", "Quince pie"])
    (with_cy, peach) = (room.invite(room.ann, "Cy"), answer_id(room.ann, room.theme, "Peach pie"))
    made = race(
      [
        (room.ann, Server.revisions.swap(id, id_in(room.ann, id, "Apple pie"), peach)),
        (cy, Server.invitations.accept(with_cy)),
        (room.ann, Server.answers.remove(peach)),
      ],
      first,
    )

    expect made.count(it => it) == 1
    expect texts_in(room.bo, id).has("Peach pie") == made[0]
    expect stage_of(cy, with_cy).name == if made[1] { "drafting" } else { "lapsed" }
  })
}

test "if an editor accepts a set and sends it back twice at once, just one of those happens" {
  first = each(0..3)
  play(() => {
    room = room_with_four_pies()
    id = room.submission()
    seen = seen_by(room.editor, id)
    made = race(
      [
        (room.editor, Server.desk.decide(seen, :accept, "0")),
        (room.editor, Server.desk.send_back(seen, "1")),
        (room.editor, Server.desk.send_back(seen, "2")),
      ],
      first,
    )

    expect made.count(it => it) == 1
    expect room.ann.send(Server.sets.one(id)).notes == ["{made.find(true) else never}"]
    expect stage_of(room.ann, id).name == if made[0] { "accepted" } else { "drafting" }
  })
}
