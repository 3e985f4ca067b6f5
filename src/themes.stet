// The themes that editors post. Everyone who is signed in may read them.
import calls { Edit }
import server/backend { Now, Staff, Tx, User }
import ./access
import ./state { State, ThemeBrief, ThemeTitle }

pub data Details { title: ThemeTitle, brief: ThemeBrief, deadline: Moment }
pub data Theme { key id: Text, details: Details, is_open: Bool }

fn shown(id: Str, saved: state.Theme, now: Moment) -> Theme {
  Theme {
    id,
    details: Details { title: saved.title, brief: saved.brief, deadline: saved.deadline },
    is_open: saved.is_open(now),
  }
}

fn Details.to_saved(self) -> state.Theme {
  state.Theme { title: @title, brief: @brief, deadline: @deadline }
}

// Gives the themes in the order of their deadlines.
export query list(_user: User, db: State, now: Now) -> List<Theme> {
  themes = db.themes.all().map(row => shown(row.key(), row.value(), now))
  themes.sorted_by(theme => theme.details.deadline)
}

export query one(_user: User, db: State, now: Now, id: Text) -> Theme {
  shown(id, access.theme(db, id), now)
}

export mutation post(_editor: Staff, edit db: State, edit tx: Tx, details: Details) -> Text {
  if details.deadline <= tx.now {
    fail calls.invalid("Choose a deadline that hasn't passed.", field: "deadline")
  }

  id = tx.new_id()
  db.themes.insert(id, details.to_saved())
  id
}

// Moving the deadline is also how an editor closes a theme early, or reopens it.
export mutation update(
  _editor: Staff,
  edit db: State,
  now: Now,
  id: Text,
  change: Edit<Details>,
) -> Details {
  details = change.over(shown(id, access.theme(db, id), now).details)
  db.themes.put(id, details.to_saved())
  details
}
