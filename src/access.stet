// Who may see and do what. Queries and mutations get their rows from these functions, and don't
// test the user themselves.
import calls
import server/backend { User }
import server/private_rows
import ./answer_rows { Answer, Wording }
import ./roles { Role }
import ./state { State, Theme }

pub fn is_editor(user: User) -> Bool { user.role >= Role.editor.rank() }
pub fn is_admin(user: User) -> Bool { user.role >= Role.admin.rank() }

// Everyone who is signed in may read every theme.
pub fn theme(db: State, id: Str) -> Theme {
  db.themes.get(id) else fail calls.not_found("There's no such theme.")
}

// ## Answers

pub fn own_answer(db: State, user: User, id: Str) -> Answer {
  if db.answers.get(id) is some(answer) and answer.author_id == user.id and not answer.is_removed {
    return answer
  }

  fail calls.not_found("That answer has been edited or removed.")
}

// Gives none if the answer is someone else's.
pub fn own_wording(db: State, user: User, answer_id: Str) -> Wording? {
  claim if result is not none { db.wordings.row(answer_id)?.owner == user.id }

  stored = try db.wordings.get(answer_id)
  stored.read(private_rows.read_as(user.id))
}
