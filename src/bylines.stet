// What a set's writers are called. Anything that names them gets the names from here.
import ../share/credits { Byline }
import ../share/names { RawName }
import ./account
import ./set_rows { AnswerSet, Names }
import ./state { State }

pub fn names(db: State, set: AnswerSet) -> Names {
  set.signed_names else Names {
    inviter: account.name_of(db, set.inviter_id),
    invitee: account.name_of(db, set.invitee_id),
  }
}

pub fn name_of(db: State, set: AnswerSet, writer_id: Str) -> RawName {
  both = names(db, set)
  if writer_id == set.inviter_id { both.inviter } else { both.invitee }
}

// The inviter comes first.
pub fn of(db: State, set: AnswerSet) -> Byline {
  both = names(db, set)
  Byline { first: both.inviter, second: both.invitee }
}

// The set, with the names that it now shows saved in it.
pub fn fixed(db: State, set: AnswerSet) -> AnswerSet {
  AnswerSet { ..set, signed_names: names(db, set) }
}
