// Rows as they were saved before the server kept domains, addresses, signed names or revisions.
import server/members
import server/private_rows { Private }
import server/rules { no_caller }
import server/saved_state
import server/scenarios
import server/store
import ../answer_rows { Answer, Wording }
import ../fingerprints { Fingerprint }
import ../main
import ../pairing { Entry, Pair }
import ../set_rows { Stage }
import ../state { Theme }
import ./accounts { signed_in }
import ./newsroom { Newsroom }

data OldAnswer {
  theme_id: Text,
  author_id: Text,
  length: Int,
  fingerprint: Fingerprint,
  is_removed: Bool = false,
}

data OldSet {
  theme_id: Text,
  inviter_id: Text,
  invitee_id: Text,
  pairs: List<Pair>,
  moved_at: Moment,
  stage: Stage = :invited,
  first_signer_id: Text? = none,
  editor_note: Text = "",
}

type OldState {
  names: store.Table<Text, Text> = store.Table(),
  themes: store.Table<Text, Theme> = store.Table(),
  answers: store.Table<Text, OldAnswer> = store.Table(),
  wordings: store.Table<Text, Private<Wording>> = store.Table(),
  sets: store.Table<Text, OldSet> = store.Table(),
}

OldState is store.Tables

OldState is saved_state.Stored {
  keeps_members = true

  fn rules(_before: OldState, _after: OldState, edit _tx: saved_state.Tx) {}
}

const old_database = saved_state.Database<OldState>.new()

fn OldState.add_answer(
  edit self,
  theme_id: Str,
  author_id: Str,
  text: Str,
  clue: Str = "",
) -> Entry {
  (id, wording) = ("{theme_id} {author_id} {text}", Wording { text, clue })
  answer = Answer {
    theme_id,
    author_id,
    length: wording.length(),
    fingerprint: wording.fingerprint(),
  }

  @answers.insert(id, OldAnswer {
    theme_id,
    author_id,
    length: answer.length,
    fingerprint: answer.fingerprint,
  })

  @wordings.insert(id, Private(author_id, wording))
  answer.entry(id)
}

// Its theme's id is the stage's name, unless one is given. If it was agreed, the inviter has signed
// it.
fn OldState.add_set(
  edit self,
  id: Str,
  inviter_id: Text,
  invitee_id: Text,
  stage: Stage,
  theme: Str? = none,
  hour: Int = 0,
) {
  theme_id = theme else stage.name
  var pairs = List<Pair>()
  for (first, second) in [
    ("Apple pie", "Pecan pie"), ("Cherry pie", "Humble pie"), ("Mud pie", "Pot pie"),
  ] {
    pairs.push(Pair {
      first: @add_answer(theme_id, inviter_id, first),
      second: @add_answer(theme_id, invitee_id, second),
    })
  }

  first_signer_id = if stage.was_agreed { some(inviter_id) } else { none }
  @sets.insert(id, OldSet {
    theme_id,
    inviter_id,
    invitee_id,
    pairs,
    moved_at: Moment.epoch() + 1h * hour,
    stage,
    first_signer_id,
  })
}

// Ann and Bo have a set at each stage, with the stage's name as its id.
fn save_old_rows() {
  with saved_state.Store = old_database.open(state.store_options) {
    password = members.hash_password("a-password", old_database)
    old_database.change(no_caller(), (db, tx) => {
      ann = members.add_account(edit tx, "ann@school.example", password, old_database).id
      bo = members.add_account(edit tx, "bo@school.example", password, old_database).id
      db.names.insert(ann, "Ann Lee")
      db.names.insert(bo, "Bo Park")
      for stage in Stage.all {
        id = stage.name
        db.themes.insert(id, Theme { title: "Desserts", brief: "Sweet phrases", deadline: tx.now })
        db.add_set(id, ann, bo, stage)
      }

      // One release let two writers swap their answers, and have them accepted again.
      db.add_set("accepted again", bo, ann, :accepted)

      // These four have the same answers, and weren't accepted in the order of their ids.
      cy = members.add_account(edit tx, "cy@school.example", password, old_database).id
      di = members.add_account(edit tx, "di@school.example", password, old_database).id
      db.names.insert(cy, "Cy Diaz")
      db.names.insert(di, "Di Wu")
      db.themes.insert("pies", Theme { title: "Pies", brief: "With a crust", deadline: tx.now })
      db.add_set("pies 1", ann, bo, :accepted, theme: "pies", hour: 2)
      db.add_set("pies 2", di, cy, :accepted, theme: "pies", hour: 1)
      db.add_set("pies 3", cy, di, :accepted, theme: "pies", hour: 1)
      db.add_set("pies 4", bo, ann, :submitted, theme: "pies")
    })

    old_database.close()
  }
}

// Starts the server, after saving those rows if FIRST is 1.
pub fn upgraded_main() -> u8 {
  if Env.get("FIRST") == "1" {
    save_old_rows() catch e { panic("{e}") }
  }

  main.main()
}

// ## Text that's no longer taken

// What an earlier release saved as Ann's name, the theme's title, the clue for "Pecan pie", and any
// other answer of hers.
pub data OldText {
  name: Text = "Ann Lee",
  title: Text = "Desserts",
  clue: Text = "",
  answer: Text? = none,
}

// Plays a scene in `room_with_four_pies`, as an earlier release would have saved it with this text.
pub fn play_on_old(text: OldText, scene: fn(Newsroom)) {
  settings = main.scene_settings()
  scenarios.run(() => main_on_old(text), settings: settings, () => {
    (ann, bo) = (signed_in("ann", "school.example"), signed_in("bo", "school.example"))
    scene(Newsroom { editor: signed_in("admin"), ann, bo, theme: "desserts" })
  })
}

fn main_on_old(text: OldText) -> u8 {
  save_old_room(text) catch e { panic("{e}") }
  main.main()
}

fn save_old_room(text: OldText) {
  with saved_state.Store = old_database.open(state.store_options) {
    password = members.hash_password("a-password", old_database)
    old_database.change(no_caller(), (db, tx) => {
      ann = members.add_account(edit tx, "ann@school.example", password, old_database).id
      bo = members.add_account(edit tx, "bo@school.example", password, old_database).id
      db.names.insert(ann, text.name)
      db.names.insert(bo, "Bo Park")
      theme = Theme { title: text.title, brief: "Sweet phrases", deadline: tx.now + 168h }
      db.themes.insert("desserts", theme)
      for answer in ["Apple pie", "Cherry pie"] { _ = db.add_answer("desserts", ann, answer) }
      if text.answer is some(answer) { _ = db.add_answer("desserts", ann, answer) }
      _ = db.add_answer("desserts", bo, "Pecan pie", clue: text.clue)
      _ = db.add_answer("desserts", bo, "Humble pie")
    })

    old_database.close()
  }
}
