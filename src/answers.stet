// A writer's own answers to a theme.
import calls
import server/backend { Tx, User }
import server/private_rows { Private }
import ../share/letters
import ../share/lines { is_one_line }
import ./access
import ./answer_rows { Answer, AnswerText, Clue, Length, Wording }
import ./invitations
import ./state { State }

// Removed answers count too. Otherwise a writer could try guess after guess, and watch their
// matches to learn whether someone else has that answer.
const most_per_theme = 60

pub data Words { text: AnswerText, clue: Clue }

// `set_id` is the set that has taken this answer, and `is_offered` says if an open invitation has
// it.
pub data OwnAnswer { key id: Text, words: Words, length: Int, set_id: Text?, is_offered: Bool }

pub fn Words.new(wording: Wording) -> Words { Words { text: wording.text, clue: wording.clue } }
pub fn Words.to_saved(self) -> Wording { Wording { text: @text, clue: @clue } }

// Gives the unused ones first, and within that the longest.
export query mine(user: User, db: State, theme_id: Text) -> List<OwnAnswer> {
  rows = db.answers.all_with_key(it => it.writer, (theme_id, user.id)).to_list()
  answers = rows.map(((id, answer)) => OwnAnswer {
    id,
    words: Words(access.own_wording(db, user, id) else panic("the index gives only their own")),
    length: answer.length,
    set_id: db.sets.find(it => it.taken, id)?.0,
    is_offered: db.is_offered(id),
  })

  answers.sorted_by(answer => (answer.set_id is not none, -answer.length))
}

export mutation add(user: User, edit db: State, edit tx: Tx, theme_id: Text, words: Words) {
  check_open(db, theme_id, tx.now)
  _ = save_new(edit db, edit tx, user, theme_id, words.to_saved())
}

// An answer never changes, so editing one removes it and adds another.
export mutation replace(user: User, edit db: State, edit tx: Tx, id: Text, words: Words) {
  (answer, wording) = (access.own_answer(db, user, id), words.to_saved())
  if access.own_wording(db, user, id) == wording { return }
  mark_removed(edit db, id, answer, tx.now)
  check_open(db, answer.theme_id, tx.now)
  _ = save_new(edit db, edit tx, user, answer.theme_id, wording)
}

export mutation remove(user: User, edit db: State, edit tx: Tx, id: Text) {
  mark_removed(edit db, id, access.own_answer(db, user, id), tx.now)
}

fn mark_removed(edit db: State, id: Str, answer: Answer, now: Moment) {
  if db.is_taken(id) {
    fail calls.invalid("That answer is in a set now, so it has to stay as it is.")
  }

  db.answers.put(id, Answer { ..answer, is_removed: true })
  invitations.lapse_those_with(edit db, [id], now)
}

pub fn check_open(db: State, theme_id: Str, now: Moment) {
  if not access.theme(db, theme_id).is_open(now) {
    fail calls.invalid("This theme's deadline has passed, so it takes no new answers.")
  }
}

pub fn check_clue(clue: Str) {
  if not is_one_line(clue) { fail calls.invalid("A clue can't have a line break.") }
}

// Returns the new answer's id. The caller sees to the deadline.
pub fn save_new(edit db: State, edit tx: Tx, user: User, theme_id: Str, wording: Wording) -> Text {
  if letters.problem_with(wording.text) is some(problem) {
    fail calls.invalid(problem, field: "text")
  }

  check_clue(wording.clue)
  fingerprint = wording.fingerprint()
  if db.answers.find(it => it.spelling, (theme_id, user.id, fingerprint.index_key())) is not none {
    fail calls.invalid("You already have an answer with those letters.", field: "text")
  }

  if db.answers.count_by(it => it.added, (theme_id, user.id)) >= most_per_theme {
    fail calls.invalid(
      "A theme takes {most_per_theme} answers from each writer, counting removed and edited ones."
    )
  }

  id = tx.new_id()
  length = Length(wording.length())
  db.answers.insert(id, Answer { theme_id, author_id: user.id, length, fingerprint })
  db.wordings.insert(id, Private(user.id, wording))
  id
}
