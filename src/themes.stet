// The themes that editors post. Everyone who is signed in may read them.
import calls { Edit }
import server/backend { Now, Staff, Tx, User }
import ../share/lines { is_one_line }
import ./access
import ./pools { Pool }
import ./state { State, ThemeBrief, ThemeTitle }

pub data Details { title: ThemeTitle, brief: ThemeBrief, deadline: Moment }
pub data Theme { key id: Text, details: Details, is_open: Bool }
pub data ListedTheme { theme: Theme, writer_count: Int, my_answer_count: Int, match_count: Int }

fn shown(id: Str, saved: state.Theme, now: Moment) -> Theme {
  Theme {
    id,
    details: Details { title: saved.title, brief: saved.brief, deadline: saved.deadline },
    is_open: saved.is_open(now),
  }
}

fn Details.to_saved(self) -> state.Theme {
  state.Theme { title: @title, brief: @brief, deadline: @deadline }
}

// Gives the themes in the order of their deadlines.
export query list(user: User, db: State, now: Now) -> List<ListedTheme> {
  themes = db.themes.all().map(row => listed(db, user, shown(row.key(), row.value(), now)))
  themes.sorted_by(it => it.theme.details.deadline)
}

fn listed(db: State, user: User, theme: Theme) -> ListedTheme {
  authors = db.answers.all_with_key(it => it.theme, theme.id).map(row => row.value().author_id)
  ListedTheme {
    theme,
    writer_count: Set.of(authors).size,
    my_answer_count: authors.count(id => id == user.id),
    match_count: if theme.is_open { Pool(db, theme.id).match_count(user.id) } else { 0 },
  }
}

export query one(_user: User, db: State, now: Now, id: Text) -> Theme {
  shown(id, access.theme(db, id), now)
}

fn check_title(title: Str) {
  if not is_one_line(title) {
    fail calls.invalid("A title can't have a line break.", field: "title")
  }
}

export mutation post(_editor: Staff, edit db: State, edit tx: Tx, details: Details) -> Text {
  check_title(details.title)
  if details.deadline <= tx.now {
    fail calls.invalid("Choose a deadline that hasn't passed.", field: "deadline")
  }

  id = tx.new_id()
  db.themes.insert(id, details.to_saved())
  id
}

// Moving the deadline is also how an editor closes a theme early, or reopens it.
export mutation update(
  _editor: Staff,
  edit db: State,
  now: Now,
  id: Text,
  change: Edit<Details>,
) -> Details {
  was = shown(id, access.theme(db, id), now).details
  details = change.over(was)

  // A title that an earlier release saved doesn't keep an editor from moving the deadline.
  if details.title != was.title { check_title(details.title) }
  db.themes.put(id, details.to_saved())
  details
}
