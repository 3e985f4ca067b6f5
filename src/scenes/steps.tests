// What one person does, and what they can read.
import calls { Seen }
import server/scenarios { TestClient }
import ../answers { Words }
import ../drafts
import ../revisions
import ../set_rows { Stage }
import ../sets { Leaving, ShownAnswer, Signing, Terms }
import ../state { ThemeTitle }
import ../themes { Details }

// ## Themes and answers

// Posts a theme, and returns its id.
pub fn post_theme(editor: TestClient, title: ThemeTitle, open_for: Duration = 168h) -> Text {
  details = Details { title, brief: "Phrases that fit.", deadline: Clock.now() + open_for }
  editor.send(Server.themes.post(details))
}

pub fn add_answers(writer: TestClient, theme_id: Str, texts: [Str]) {
  for text in texts {
    writer.send(Server.answers.add(theme_id, Words { text, clue: "" }))
  }
}

pub fn answer_id(writer: TestClient, theme_id: Str, text: Str) -> Text {
  answers = writer.send(Server.answers.mine(theme_id))
  (answers.first_where(answer => answer.words.text == text) else panic("not theirs")).id
}

// ## Moves in a set

// Each is made from a screen that's up to date. For one that isn't, keep what `to_sign`, `to_leave`
// or `seen_by` gives, and send the call later.

pub fn sign(writer: TestClient, id: Str) { writer.send(Server.drafts.sign(to_sign(writer, id))) }
pub fn leave(writer: TestClient, id: Str) { writer.send(Server.drafts.leave(to_leave(writer, id))) }

pub fn swap_typed(writer: TestClient, id: Str, text: Str, new_text: Str) {
  words = Words { text: new_text, clue: "" }
  writer.send(Server.revisions.swap_typed(id, id_in(writer, id, text), words))
}

pub fn set_clue(writer: TestClient, id: Str, text: Str, clue: Str) {
  writer.send(Server.revisions.set_clue(id, id_in(writer, id, text), clue))
}

// ## What a set's page shows

pub fn stage_of(reader: TestClient, id: Str) -> Stage {
  reader.send(Server.sets.one(id)).terms.stage
}

// The answers that someone can read in a set, with "?" for each that's hidden.
pub fn texts_in(reader: TestClient, id: Str) -> List<Text> {
  answers = reader.send(Server.sets.one(id)).pairs.flat_map(pair => [pair.first, pair.second])
  answers.map(answer => answer.words?.text else "?")
}

pub fn clue_in(reader: TestClient, id: Str, text: Str) -> Text {
  answer_in(reader, id, text).words?.clue else never
}

// The id of an answer that someone can read in a set.
pub fn id_in(reader: TestClient, id: Str, text: Str) -> Text { answer_in(reader, id, text).id }

fn answer_in(reader: TestClient, id: Str, text: Str) -> ShownAnswer {
  answers = reader.send(Server.sets.one(id)).pairs.flat_map(pair => [pair.first, pair.second])
  answers.first_where(answer => answer.words?.text == text) else panic("it's not there")
}

pub fn seen_by(reader: TestClient, id: Str) -> Seen<Terms> {
  Seen.of(reader.send(Server.sets.one(id)).terms)
}

pub fn to_sign(reader: TestClient, id: Str) -> Seen<Signing> {
  Seen.of(reader.send(Server.sets.one(id)).signing)
}

pub fn to_leave(reader: TestClient, id: Str) -> Seen<Leaving> {
  Seen.of(reader.send(Server.sets.one(id)).leaving)
}
