// These tests break each rule on purpose. The mutations never do, so nothing else would notice if a
// rule were weakened or removed.

const start = Moment.epoch()
const desserts = Theme { title: "Desserts", brief: "Sweet phrases", deadline: start + 24h }

fn sample_state() -> State {
  var sample = State {}
  sample.themes.insert("desserts", desserts)
  sample
}

// Returns the rule that's broken if `user_id` makes this edit, or "" if none is. Only "ed" is an
// editor.
fn broken_by(user_id: Str, make_edit: fn(edit State)) -> Text {
  before = sample_state()
  role = if user_id == "ed" { Role.editor } else { Role.writer }
  var after = copy before, tx = saved_state.fake_tx(user_id, start, role.rank())
  make_edit(edit after)
  saved_state.run_rules(before, after, edit tx)
  "{tx.broken_rule?.text() else ""}"
}

test "only an editor can set someone else's name" {
  expect broken_by(each("ann", "ed"), db => db.names.put("ann", "Ann")) == ""
  expect broken_by("bo", db => db.names.put("ann", "Ann")).contains("someone else's name")
}

test "only an editor changes a theme, and nobody removes one" {
  (id, renamed) = (each("desserts", "new"), Theme { ..desserts, title: "Puddings" })
  expect broken_by("ed", db => db.themes.put(id, renamed)) == ""
  expect broken_by("ann", db => db.themes.put(id, renamed)).contains("only an editor")
  expect broken_by("ed", db => db.themes.remove("desserts")).contains("nobody removes one")
}
