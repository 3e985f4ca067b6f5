// These tests break each rule on purpose. The mutations never do, so nothing else would notice if a
// rule were weakened or removed.

const start = Moment.epoch()
const desserts = Theme { title: "Desserts", brief: "Sweet phrases", deadline: start + 24h }

fn sample_state() -> State {
  var sample = State {}
  sample.themes.insert("desserts", desserts)
  sample.themes.insert("closed", Theme { ..desserts, deadline: start })
  put_answer(edit sample, "pie", "ann", "Easy as pie")
  sample
}

fn put_answer(edit db: State, id: Str, author_id: Str, text: Str, theme_id: Str = "desserts") {
  wording = Wording { text, clue: "" }
  (length, fingerprint) = (wording.length(), wording.fingerprint())
  db.answers.put(id, Answer { theme_id, author_id, length, fingerprint })
  db.wordings.put(id, Private(author_id, wording))
}

fn remove_answer(edit db: State, id: Str) {
  _ = db.answers.update(id, answer => { answer.is_removed = true })
}

// Returns the rule that's broken if `user_id` makes this edit, or "" if none is. Only "ed" is an
// editor.
fn broken_by(user_id: Str, make_edit: fn(edit State)) -> Text {
  before = sample_state()
  role = if user_id == "ed" { Role.editor } else { Role.writer }
  var after = copy before, tx = saved_state.fake_tx(user_id, start, role.rank())
  make_edit(edit after)
  saved_state.run_rules(before, after, edit tx)
  "{tx.broken_rule?.text() else ""}"
}

test "only an editor can set someone else's name" {
  expect broken_by(each("ann", "ed"), db => db.names.put("ann", "Ann")) == ""
  expect broken_by("bo", db => db.names.put("ann", "Ann")).contains("someone else's name")
}

test "only an editor changes a theme, and nobody removes one" {
  (id, renamed) = (each("desserts", "new"), Theme { ..desserts, title: "Puddings" })
  expect broken_by("ed", db => db.themes.put(id, renamed)) == ""
  expect broken_by("ann", db => db.themes.put(id, renamed)).contains("only an editor")
  expect broken_by("ed", db => db.themes.remove("desserts")).contains("nobody removes one")
}

test "only its author adds or removes an answer" {
  expect broken_by("ann", db => put_answer(edit db, "new", "ann", "Mud pie")) == ""
  expect broken_by("ann", db => remove_answer(edit db, "pie")) == ""

  other = each("bo", "ed")
  expect broken_by(other, db => put_answer(edit db, "new", "ann", "Mud pie")).contains("its author")
  expect broken_by(other, db => remove_answer(edit db, "pie")).contains("its author")
}

test "an answer never changes" {
  text = each("Mud pie", "EASY AS PIE")
  expect broken_by("ann", db => put_answer(edit db, "pie", "ann", text)).contains("never changes")
}

test "a closed theme takes no answers" {
  theme_id = each("closed", "unknown")
  broken = broken_by("ann", db => put_answer(edit db, "new", "ann", "Mud pie", theme_id: theme_id))
  expect broken.contains("closed theme")
}

test "an answer's length and fingerprint come from its letters" {
  text = each("Mud pies", "Pot pie")
  broken = broken_by("ann", db => {
    put_answer(edit db, "new", "ann", "Mud pie")
    db.wordings.put("new", Private("ann", Wording { text, clue: "" }))
  })

  expect broken.contains("come from its letters")
}
