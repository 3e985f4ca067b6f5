// The store makes one change at a time, so a race can only end as some order of its moves would.
// These tests play every order against a plain model, and then make the same moves all at once.
import calls { Seen }
import tasks
import server/scenarios { TestClient }
import ./answers
import ./desk
import ./drafts
import ./invitations
import ./main { play }
import ./scenes/newsroom { Newsroom, room_with_leftovers }
import ./scenes/steps { add_answers, answer_id, seen_by, stage_of, to_leave, to_sign }
import ./set_rows { Stage }
import ./sets { Leaving, Signing, Terms }

with scenarios

type Move =
  | bo_accepts
  | cy_accepts
  | ann_withdraws
  | ann_removes_answer
  | ann_signs
  | bo_signs
  | bo_drops_pair
  | ann_leaves
  | editor_accepts
  | editor_passes

table moves_from(start: Stage) -> List<Move> {
  :invited  => [:bo_accepts, :cy_accepts, :ann_withdraws, :ann_removes_answer]
  :drafting => [:ann_signs, :bo_signs, :bo_drops_pair, :ann_leaves]
  else      => [:editor_accepts, :editor_passes, :ann_leaves, :ann_removes_answer]
}

// `made` has the moves that weren't refused, in the order of `moves_from`.
data Ending { made: List<Move>, with_bo: Stage, with_cy: Stage }

fn orders_of(moves: [Move]) -> List<List<Move>> {
  if moves.is_empty() { return [[]] }
  moves.flat_map(first => {
    orders_of(moves.filter(move => move != first)).map(rest => [first] + rest)
  })
}

// ## The model

fn expected_ending(start: Stage, order: [Move]) -> Ending {
  var with_bo = start, with_cy = if start is :invited { Stage.invited } else { Stage.lapsed }
  var made = List<Move>()
  for move in order {
    is_as_seen = with_bo == start and not made.has(:bo_drops_pair)
    is_allowed = match move {
      :cy_accepts => with_cy is :invited
      :ann_removes_answer =>
        [with_bo, with_cy].all(it => it is not (:drafting | :submitted | :accepted))
      else => is_as_seen
    }

    if not is_allowed { continue }
    made.push(move)
    match move {
      :bo_accepts => with_bo = :drafting
      :cy_accepts => with_cy = :drafting
      :ann_withdraws => with_bo = :withdrawn
      :ann_signs | :bo_signs => if made.has(:ann_signs) and made.has(:bo_signs) {
        with_bo = :submitted
      }
      :ann_leaves => with_bo = :dissolved
      :editor_accepts => with_bo = :accepted
      :editor_passes => with_bo = :passed
      :ann_removes_answer | :bo_drops_pair => {}
    }

    if move is :bo_accepts | :cy_accepts | :ann_removes_answer {
      if with_bo is :invited { with_bo = :lapsed }
      if with_cy is :invited { with_cy = :lapsed }
    }
  }

  Ending { made: moves_from(start).filter(move => made.has(move)), with_bo, with_cy }
}

// ## The real server

// Ann has offered "Piece of cake" to both Bo and Cy. Everyone saw her set with Bo as `seen`.
data Race {
  room: Newsroom,
  cy: TestClient,
  seen: Seen<Terms>,
  signing: Seen<Signing>,
  leaving: Seen<Leaving>,
  with_cy: Text,
  cake: Text,
}

fn race_from(start: Stage) -> Race {
  room = room_with_leftovers()
  add_answers(room.bo, room.theme, ["Hot fudge"])
  cy = room.writer("Cy", ["Plum pudding", "Fudge it up"])
  (with_bo, with_cy) = (room.invite(room.ann, "Bo"), room.invite(room.ann, "Cy"))
  if start is not :invited { room.bo.send(Server.invitations.accept(with_bo)) }
  if start is :submitted { room.sign_both(with_bo) }
  (seen, cake) = (seen_by(room.ann, with_bo), answer_id(room.ann, room.theme, "Piece of cake"))
  (signing, leaving) = (to_sign(room.ann, with_bo), to_leave(room.ann, with_bo))
  Race { room, cy, seen, signing, leaving, with_cy, cake }
}

// Returns false if the move is refused.
fn Race.make(self, move: Move) -> Bool {
  (ann, bo, editor, id) = (@room.ann, @room.bo, @room.editor, @seen.value.id)
  reply = match move {
    :bo_accepts => bo.post_call(Server.invitations.accept(id))
    :cy_accepts => @cy.post_call(Server.invitations.accept(@with_cy))
    :ann_withdraws => ann.post_call(Server.invitations.withdraw(id))
    :ann_removes_answer => ann.post_call(Server.answers.remove(@cake))
    :ann_signs => ann.post_call(Server.drafts.sign(@signing))
    :bo_signs => bo.post_call(Server.drafts.sign(@signing))
    :bo_drops_pair => bo.post_call(Server.drafts.drop_pair(@seen, @cake))
    :ann_leaves => ann.post_call(Server.drafts.leave(@leaving))
    :editor_accepts => editor.post_call(Server.desk.decide(@seen, :accept, ""))
    :editor_passes => editor.post_call(Server.desk.decide(@seen, :pass, ""))
  }

  expect reply.status() < 500
  reply.status() == 200
}

fn Race.ending(self, start: Stage, made: [Move]) -> Ending {
  Ending {
    made: moves_from(start).filter(move => made.has(move)),
    with_bo: stage_of(@room.ann, @seen.value.id),
    with_cy: stage_of(@room.ann, @with_cy),
  }
}

test "each order of four moves ends as the model says" {
  set_time_limit(5m)
  start = each(Stage.invited, Stage.drafting, Stage.submitted)
  order = orders_of(moves_from(start))[each(0..24)]
  play(() => {
    race = race_from(start)
    var made = List<Move>()
    for move in order {
      if race.make(move) { made.push(move) }
    }

    expect race.ending(start, made) == expected_ending(start, order)
  })
}

test "four moves at once end as some order of them would" {
  set_time_limit(5m)
  start = each(Stage.invited, Stage.drafting, Stage.submitted)
  orders = orders_of(moves_from(start))

  // Each move takes a turn at being sent first.
  moves = orders[each(0, 6, 12, 18)]
  play(() => {
    race = race_from(start)
    results = simulate(only: [], () => tasks.map(moves, move => (move, race.make(move))))
    ending = race.ending(start, results.filter(it => it.1).map(it => it.0))
    expect orders.any(order => expected_ending(start, order) == ending)
  })
}
