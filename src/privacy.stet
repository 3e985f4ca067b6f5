// Proves that no reply gives away the words of an answer that its caller may not read. Nothing
// calls this code. Each proof runs a real query twice, with different words in that answer.
import server/backend { User }
import server/private_rows { Private }
import ./access
import ./answer_rows { Wording }
import ./answers
import ./partners
import ./repeats
import ./roles { Role }
import ./set_rows { AnswerSet }
import ./sets
import ./state { State }

// This doesn't call access.stet, or a slip there would change the rule along with the code.
spec fn is_hidden(db: State, user: User, answer_id: Str) -> Bool {
  db.wordings.row(answer_id)?.owner != user.id and every id: Text {
    if db.sets.row(id) is some(set) {
      if user.id == set.inviter_id or user.id == set.invitee_id {
        not set.has_answer(answer_id) or set.stage is :invited | :declined | :withdrawn | :lapsed
      } else {
        user.role < Role.editor.rank() or match set.stage {
          :submitted | :accepted | :passed =>
            not (set.has_answer(answer_id) or set.had_answer(answer_id))
          :drafting => not set.had_answer(answer_id)
          else => true
        }
      }
    }
  }
}

type Outcome<T, E> = replied(T) | refused(E)

fn outcome<T: Owned, E>(call: fn() -> T fails E) -> Outcome<T, E> {
  :replied(call() catch refusal { return :refused(refusal) })
}

// Whether the query replies in the same way once a hidden answer has other words.
inline fn ignores_words<T: Owned, E>(
  edit db: State,
  user: User,
  answer_id: Str,
  other: Wording,
  query: fn(State) -> T fails E,
) -> ProofOnly<Bool> fails nothing {
  stored = db.wordings.get(answer_id) else return proof_only(true)
  spec was_hidden = is_hidden(db, user, answer_id)
  before = outcome(() => query(db))
  db.wordings.put(answer_id, Private(stored.owner, other))

  // Neither way of reading an answer can tell the difference.
  prove every id: Text {
    if was_hidden {
      identical(access.own_wording(db, user, id), access.own_wording(old db, user, id))
    }
  }

  prove every set_id: Text {
    every id: Text {
      if was_hidden {
        identical(
          access.shared_wording(db, user, set_id, id),
          access.shared_wording(old db, user, set_id, id),
        )
      }
    }
  }

  // Nor can the marks on repeated answers.
  prove every set: AnswerSet {
    identical(repeats.in_set(db, user, set), repeats.in_set(old db, user, set))
  }

  after = outcome(() => query(db))
  proof_only(not was_hidden or identical(before, after))
}

pub fn a_set_hides_words(
  edit db: State,
  user: User,
  answer_id: Str,
  other: Wording,
  id: Text,
) -> ProofOnly<Bool> fails nothing {
  claim result

  ignores_words(edit db, user, answer_id, other, it => sets.one(user, it, id))
}

pub fn an_offer_hides_words(
  edit db: State,
  user: User,
  answer_id: Str,
  other: Wording,
  theme_id: Text,
  partner_id: Text,
) -> ProofOnly<Bool> fails nothing {
  claim result

  ignores_words(
    edit db,
    user,
    answer_id,
    other,
    it => partners.offer(user, it, theme_id, partner_id),
  )
}

pub fn prospects_hide_words(
  edit db: State,
  user: User,
  answer_id: Str,
  other: Wording,
  theme_id: Text,
) -> ProofOnly<Bool> fails nothing {
  claim result

  ignores_words(edit db, user, answer_id, other, it => partners.prospects(user, it, theme_id))
}

pub fn own_answers_hide_words(
  edit db: State,
  user: User,
  answer_id: Str,
  other: Wording,
  theme_id: Text,
) -> ProofOnly<Bool> fails nothing {
  claim result

  ignores_words(edit db, user, answer_id, other, it => answers.mine(user, it, theme_id))
}
