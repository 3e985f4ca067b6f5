// A set, as its writers and the editors see it.
import server/backend { User }
import ./access { Move, Side }
import ./account
import ./answers { Words }
import ./pairing { Entry }
import ./set_rows { Stage }
import ./state { State }

// `words` is none until the user may read them.
pub data ShownAnswer { key id: Text, length: Int, is_yellow: Bool, words: Words? }
pub data ShownPair { first: ShownAnswer, second: ShownAnswer }
pub data Writer { name: Text }

// A writer sees their own name and answers in yellow, and an editor sees the inviter's.
pub data ShownSet {
  id: Text,
  theme_id: Text,
  theme_title: Text,
  stage: Stage,
  moved_at: Moment,
  side: Side,
  yellow: Writer,
  blue: Writer,
  pairs: List<ShownPair>,
  moves: List<Move>,
}

export query one(user: User, db: State, id: Text) -> ShownSet {
  (set, side) = access.set(db, user, id)
  yellow_id = if side is :invitee { set.invitee_id } else { set.inviter_id }
  ShownSet {
    id,
    theme_id: set.theme_id,
    theme_title: access.theme(db, set.theme_id).title,
    stage: set.stage,
    moved_at: set.moved_at,
    side,
    yellow: writer(db, yellow_id),
    blue: writer(db, set.partner_of(yellow_id)),
    pairs: set.pairs.sorted_by(pair => -pair.first.length).map(pair => ShownPair {
      first: shown_answer(db, user, id, pair.first, yellow_id),
      second: shown_answer(db, user, id, pair.second, yellow_id),
    }),
    moves: access.moves(user, set),
  }
}

fn writer(db: State, id: Str) -> Writer { Writer { name: account.name_of(db, id) } }

fn shown_answer(db: State, user: User, set_id: Str, entry: Entry, yellow_id: Str) -> ShownAnswer {
  id = entry.answer_id
  wording = if entry.author_id == user.id {
    access.own_wording(db, user, id)
  } else {
    access.shared_wording(db, user, set_id, id)
  }

  ShownAnswer {
    id,
    length: entry.length,
    is_yellow: entry.author_id == yellow_id,
    words: wording.map(it => Words(it)),
  }
}
