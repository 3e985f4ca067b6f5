// What's always true of the saved rows as a whole. This reads the rows themselves, and not an index
// or the table of stages, so that a slip in one of those can't change what it says.
import ./pairing { Entry }
import ./set_rows { AnswerSet }
import ./state { State }

pub spec fn rows_are_sound(db: State) -> Bool {
  takes_each_answer_once(db) and answers_in_use_are_there(db) and sets_have_real_answers(db)
}

pub proof fn a_new_server_is_sound() { claim rows_are_sound(State {}) }

// An answer that's in an agreed or accepted set is in no other, and in no open invitation.
pub spec fn takes_each_answer_once(db: State) -> Bool {
  every one_id: Text {
    every other_id: Text {
      every answer_id: Text {
        if db.sets.row(one_id) is some(one)
            and db.sets.row(other_id) is some(other)
            and one.takes(answer_id)
            and (other.takes(answer_id) or other.offers(answer_id)) {
          one_id == other_id
        }
      }
    }
  }
}

pub spec fn answers_in_use_are_there(db: State) -> Bool {
  every id: Text {
    every answer_id: Text {
      if db.sets.row(id) is some(set) and (set.takes(answer_id) or set.offers(answer_id)) {
        db.answers.row(answer_id) is some(answer) and not answer.is_removed
      }
    }
  }
}

pub spec fn sets_have_real_answers(db: State) -> Bool {
  every id: Text {
    if db.sets.row(id) is some(set) {
      every pair in set.pairs {
        is_real(db, set.theme_id, pair.first) and is_real(db, set.theme_id, pair.second)
      }
    }
  }
}

// Whether the entry describes a saved answer to this theme.
pub spec fn is_real(db: State, theme_id: Str, entry: Entry) -> Bool {
  db.answers.row(entry.answer_id) is some(answer)
    and answer.theme_id == theme_id
    and answer.author_id == entry.author_id
    and answer.length == entry.length
    and answer.fingerprint == entry.fingerprint
}

// What the first two rules say of one answer.
pub spec fn is_used_rightly(db: State, answer_id: Str) -> Bool {
  every id: Text {
    if db.sets.row(id) is some(set) and (set.takes(answer_id) or set.offers(answer_id)) {
      db.answers.row(answer_id)?.is_removed == false and every other_id: Text {
        if db.sets.row(other_id) is some(other) and other.takes(answer_id) { other_id == id }
      }
    }
  }
}

pub spec fn is_taken(db: State, answer_id: Str) -> Bool {
  any id: Text { db.sets.row(id) is some(set) and set.takes(answer_id) }
}

pub spec fn has_lost_an_answer(db: State, set: AnswerSet) -> Bool {
  any id: Text {
    set.has_answer(id) and (db.answers.row(id)?.is_removed == true or is_taken(db, id))
  }
}

// Whether any of its answers has the same letters as one in another accepted set on its theme.
pub spec fn repeats_an_accepted_answer(db: State, id: Str, set: AnswerSet) -> Bool {
  any other_id: Text {
    other_id != id
      and db.sets.row(other_id) is some(other)
      and other.stage is :accepted
      and other.theme_id == set.theme_id
      and share_an_answer(set, other)
  }
}

pub spec fn share_an_answer(one: AnswerSet, other: AnswerSet) -> Bool {
  any ours in one.pairs {
    any theirs in other.pairs {
      ours.first.fingerprint == theirs.first.fingerprint
        or ours.first.fingerprint == theirs.second.fingerprint
        or ours.second.fingerprint == theirs.first.fingerprint
        or ours.second.fingerprint == theirs.second.fingerprint
    }
  }
}
