// Who may see and do what. Queries and mutations get their rows from these functions, and don't
// test the user themselves.
import calls
import server/backend { User }
import ./roles { Role }
import ./state { State, Theme }

pub fn is_editor(user: User) -> Bool { user.role >= Role.editor.rank() }
pub fn is_admin(user: User) -> Bool { user.role >= Role.admin.rank() }

// Everyone who is signed in may read every theme.
pub fn theme(db: State, id: Str) -> Theme {
  db.themes.get(id) else fail calls.not_found("There's no such theme.")
}
