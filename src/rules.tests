// These tests break each rule on purpose. The mutations never do, so nothing else would notice if a
// rule were weakened or removed.
import server/members
import server/private_rows { Private }
import server/saved_state
import ./answer_rows { Wording }
import ./pairing { Pair }
import ./roles { Role }
import ./set_rows { Message, Names, SentBack, Stage }
import ./state { Theme }

const start = Moment.epoch()
const current_names = Names { inviter: "Ann Lee", invitee: "Bo Park" }
const earlier_names = Names { inviter: "Ann Lee", invitee: "Bob Park" }
const desserts = Theme { title: "Desserts", brief: "Sweet phrases", deadline: start + 24h }

// Ann and Bo have four pairs between them, and each answer is its own id. Set "1" has three of
// those.
fn sample_state(stage: Stage, signer_id: Text?) -> State {
  var sample = State {}
  sample.names.insert("ann", "Ann Lee")
  sample.names.insert("bo", "Bo Park")
  sample.domains.insert("school.example", start)
  sample.themes.insert("desserts", desserts)
  sample.themes.insert("closed", Theme { ..desserts, deadline: start })
  for text in ["pie", "cake", "fudge", "sorbet"] { put_answer(edit sample, text, "ann", text) }
  for text in ["jam", "tart", "scone", "mousse"] { put_answer(edit sample, text, "bo", text) }
  signed_names = signer_id.map(_ => earlier_names)
  sample.sets.insert("1", AnswerSet {
    ..invitation(sample),
    stage,
    first_signer_id: signer_id,
    signed_names,
  })

  sample
}

fn pair(db: State, first_id: Str, second_id: Str) -> Pair {
  Pair {
    first: (db.answers.get(first_id) else never).entry(first_id),
    second: (db.answers.get(second_id) else never).entry(second_id),
  }
}

fn invitation(db: State) -> AnswerSet {
  pairs = [pair(db, "pie", "jam"), pair(db, "cake", "tart"), pair(db, "fudge", "scone")]
  AnswerSet { theme_id: "desserts", inviter_id: "ann", invitee_id: "bo", pairs, moved_at: start }
}

fn edit_set(edit db: State, make_edit: fn(edit AnswerSet)) { _ = db.sets.update("1", make_edit) }

fn move_set(edit db: State, stage: Stage) {
  edit_set(edit db, set => { set.stage = stage })
}

fn put_answer(edit db: State, id: Str, author_id: Str, text: Str, theme_id: Str = "desserts") {
  wording = Wording { text, clue: "" }
  (length, fingerprint) = (wording.length(), wording.fingerprint())
  db.answers.put(id, Answer { theme_id, author_id, length, fingerprint })
  db.wordings.put(id, Private(author_id, wording))
}

fn remove_answer(edit db: State, id: Str) {
  _ = db.answers.update(id, answer => { answer.is_removed = true })
}

// A change that this user makes. "ed" is always an editor, and "admin" an admin.
fn change_by(user_id: Str, is_editor: Bool = false, now: Moment = start) -> Tx {
  role = if user_id == "admin" {
    Role.admin
  } else if is_editor or user_id == "ed" {
    Role.editor
  } else {
    Role.writer
  }

  saved_state.fake_tx(user_id, now, role.rank())
}

// Returns the rule that's broken if the change makes this edit, or "" if none is.
fn broken_from(before: State, take tx: Tx, make_edit: fn(edit State)) -> Text {
  var after = copy before
  make_edit(edit after)
  saved_state.run_rules(before, after, edit tx)
  "{tx.broken_rule?.text() else ""}"
}

// The same, from the sample. `stage` and `signer_id` are how set "1" starts.
fn broken_by(
  user_id: Str,
  stage: Stage = :declined,
  signer_id: Text? = none,
  is_editor: Bool = false,
  make_edit: fn(edit State),
) -> Text {
  broken_from(sample_state(stage, signer_id), change_by(user_id, is_editor), make_edit)
}

// ## People

test "only an editor can set someone else's name" {
  expect broken_by(each("ann", "ed"), db => db.names.put("ann", "Ann")) == ""
  expect broken_by("bo", db => db.names.put("ann", "Ann")).contains("someone else's name")
}

test "a new name or title has no line break" {
  for broken in [
    broken_by("ann", db => db.names.put("ann", "Ann\nLee")),
    broken_by("ed", db => db.themes.put(each("desserts", "new"), Theme {
      ..desserts,
      title: "A\rB",
    })),
  ] {
    expect broken.contains("no line break")
  }
}

test "a new name has no direction control" {
  expect broken_by("ann", db => db.names.put("ann", "Ann\u{202e}")).contains("direction control")
}

test "only an admin changes the list of domains" {
  expect broken_by("admin", db => db.domains.put("college.example", start)) == ""

  other = each("ann", "ed", "")
  expect broken_by(other, db => db.domains.put("college.example", start)).contains("only an admin")
  expect broken_by(other, db => db.domains.remove("school.example")).contains("only an admin")
}

// Returns the rule that's broken if an account with this address joins by itself, and `shown` is
// saved as its address.
fn broken_by_joining(address: Str, shown: Str?) -> Text {
  var tx = change_by("")
  member = members.add_account(edit tx, address, members.no_password(), state.database)
  saved_state.act_as(edit tx, member.id)
  broken_from(sample_state(:declined, none), tx, db => {
    db.names.insert(member.id, "Cy")
    if shown is some(text) { db.addresses.insert(member.id, text) }
  })
}

test "only a listed domain's addresses join uninvited" {
  expect broken_by_joining("cy@school.example", "cy@school.example") == ""
  address = each("cy@elsewhere.example", "cy+2@school.example")
  expect broken_by_joining(address, address).contains("uninvited")
}

test "a user's address is the one that they sign in with" {
  for broken in [
    broken_by_joining("cy@school.example", "bo@school.example"),
    broken_by_joining("cy@school.example", none),
    broken_by(each("ann", "ed", ""), db => db.addresses.put("ann", "bo@school.example")),
  ] {
    expect broken.contains("sign in with")
  }
}

test "only an editor takes a writer out of the matching" {
  expect broken_by("ed", db => db.departures.put("bo", start)) == ""
  expect broken_by("ann", db => db.departures.put("bo", start)).contains("out of the matching")
}

// ## Themes and answers

test "only an editor changes a theme, and nobody removes one" {
  (id, renamed) = (each("desserts", "new"), Theme { ..desserts, title: "Puddings" })
  expect broken_by("ed", db => db.themes.put(id, renamed)) == ""
  expect broken_by("ann", db => db.themes.put(id, renamed)).contains("only an editor")
  expect broken_by("ed", db => db.themes.remove("desserts")).contains("nobody removes one")
}

test "only its author adds or removes an answer" {
  expect broken_by("ann", db => put_answer(edit db, "new", "ann", "Mud pie")) == ""
  expect broken_by("ann", db => remove_answer(edit db, "pie")) == ""

  other = each("bo", "ed")
  expect broken_by(other, db => put_answer(edit db, "new", "ann", "Mud pie")).contains("its author")
  expect broken_by(other, db => remove_answer(edit db, "pie")).contains("its author")
}

test "an answer never changes" {
  text = each("Mud pie", "PIE")
  expect broken_by("ann", db => put_answer(edit db, "pie", "ann", text)).contains("never changes")
}

test "a closed theme takes no answers" {
  theme_id = each("closed", "unknown")
  broken = broken_by("ann", db => put_answer(edit db, "new", "ann", "Mud pie", theme_id: theme_id))
  expect broken.contains("closed theme")
}

// Adds a new answer of Ann's that says it's a copy of her "pie", and puts it in that one's place.
fn copy_pie(edit db: State, text: Str) {
  put_answer(edit db, "copy", "ann", text)
  _ = db.answers.update("copy", answer => { answer.copy_of = "pie" })
  copied = pair(db, "copy", "jam")
  edit_set(edit db, set => { set.pairs[0] = copied })
}

test "a copy only replaces the same answer in a set" {
  (stage, text, removed, is_allowed) = each(
    (Stage.drafting, "pie", "pie", true),
    (Stage.drafting, "bun", "pie", false),
    (Stage.drafting, "pie", "sorbet", false),
    (Stage.dissolved, "pie", "pie", false),
  )

  broken = broken_by("ann", stage: stage, db => {
    remove_answer(edit db, removed)
    copy_pie(edit db, text)
  })

  expect if is_allowed { broken == "" } else { broken.contains("a copy only replaces") }
}

// Returns the rule that's broken by deleting an answer of Ann's. Set "1" is over, and has "pie".
fn broken_by_deleting(user_id: Str, id: Str, copy_of: Text?) -> Text {
  var before = sample_state(:dissolved, none)
  _ = before.answers.update(id, answer => { answer.copy_of = copy_of })
  broken_from(before, change_by(user_id), db => {
    db.answers.remove(id)
    db.wordings.remove(id)
  })
}

test "only a copy that no set has is deleted, and only by its author" {
  expect broken_by_deleting("ann", "sorbet", "earlier") == ""
  expect broken_by_deleting("bo", "sorbet", "earlier").contains("its author")
  expect broken_by_deleting("ann", "sorbet", none).contains("never changes")
  expect broken_by_deleting("ann", "pie", "earlier").contains("never changes")
  expect broken_by("ann", db => db.wordings.remove("sorbet")).contains("never changes")
}

// ## Sets and invitations

test "a set begins as an invitation, and keeps its writers" {
  expect broken_by("ann", db => db.sets.put("2", invitation(db))) == ""
  expect broken_by("bo", db => db.sets.put("2", invitation(db))).contains("as an invitation")
  expect broken_by("ann", db => db.sets.remove("1")).contains("as an invitation")

  good = invitation(sample_state(:declined, none))
  for bad in [
    AnswerSet { ..good, stage: :drafting },
    AnswerSet { ..good, first_signer_id: "bo" },
    AnswerSet { ..good, signed_names: current_names },
    AnswerSet { ..good, sent_back: SentBack { pairs: good.pairs, at: start, count: 1 } },
    AnswerSet { ..good, theme_id: "closed" },
  ] {
    expect broken_by("ann", db => db.sets.put("2", bad)).contains("as an invitation")
  }

  swapped = AnswerSet { ..good, inviter_id: "bo", invitee_id: "ann" }
  expect broken_by("ann", stage: :invited, db => db.sets.put("1", swapped))
    .contains("keeps its writers")
}

test "only its writers work on a set" {
  expect broken_by(each("ann", "bo"), stage: :drafting, db => move_set(edit db, :dissolved)) == ""
  broken = broken_by(each("cy", "ed"), stage: :drafting, db => move_set(edit db, :dissolved))
  expect broken.contains("only its writers")
}

test "an invitation only lapses by losing an answer" {
  for broken in [
    broken_by(each("ann", "cy", "ed"), stage: :invited, db => move_set(edit db, :lapsed)),

    // The invitation doesn't have this answer.
    broken_by("ann", stage: :invited, db => lapse_by_removing(edit db, "sorbet")),
    broken_by("ann", stage: :drafting, db => lapse_by_removing(edit db, "pie")),
    broken_by("ann", stage: :invited, db => {
      lapse_by_removing(edit db, "pie")
      edit_set(edit db, set => { set.first_signer_id = "ann" })
    }),
  ] {
    expect broken.contains("only lapses")
  }

  expect broken_by("ann", stage: :invited, db => lapse_by_removing(edit db, "pie")) == ""
}

fn lapse_by_removing(edit db: State, answer_id: Str) {
  remove_answer(edit db, answer_id)
  move_set(edit db, :lapsed)
}

test "only the invited writer can agree" {
  expect broken_by("bo", stage: :invited, db => move_set(edit db, :drafting)) == ""
  stage = each(Stage.drafting, Stage.dissolved)
  expect broken_by("ann", stage: :invited, db => move_set(edit db, stage)).contains("can agree")
}

// ## Drafts

test "a pair is never added, and only dropped from an unsigned draft" {
  expect broken_by("ann", stage: :drafting, db => edit_set(edit db, set => set.pairs.truncate(2)))
    == ""

  extra = pair(sample_state(:declined, none), "sorbet", "mousse")
  for broken in [
    broken_by("ann", stage: :drafting, db => edit_set(edit db, set => set.pairs.push(extra))),
    broken_by("ann", stage: :submitted, db => edit_set(edit db, set => set.pairs.truncate(2))),
    broken_by(
      "ann",
      stage: :drafting,
      signer_id: "bo",
      db => edit_set(edit db, set => set.pairs.truncate(2)),
    ),
  ] {
    expect broken.contains("unsigned draft")
  }
}

// Has a new answer of this author's take the place of Ann's "pie".
fn swap_pie(edit db: State, author_id: Str) {
  put_answer(edit db, "bun", author_id, "bun")
  swapped = pair(db, "bun", "jam")
  edit_set(edit db, set => { set.pairs[0] = swapped })
}

test "only its author swaps an answer in or out, and only in an unsigned draft" {
  expect broken_by("ann", stage: :drafting, db => swap_pie(edit db, "ann")) == ""

  bos = pair(sample_state(:declined, none), "sorbet", "mousse")
  for broken in [
    broken_by("bo", stage: :drafting, db => swap_pie(edit db, "bo")),
    broken_by("ann", stage: :drafting, db => edit_set(edit db, set => { set.pairs[0] = bos })),
    broken_by("ann", stage: :drafting, signer_id: "bo", db => swap_pie(edit db, "ann")),
    broken_by("ann", stage: each(Stage.invited, Stage.submitted), db => swap_pie(edit db, "ann")),
  ] {
    expect broken.contains("each answer by its author")
  }
}

test "the editor gets only what both have signed" {
  expect broken_by("ann", stage: :drafting, signer_id: "bo", db => move_set(edit db, :submitted))
    == ""
  for broken in [
    broken_by("ann", stage: :drafting, db => move_set(edit db, :submitted)),
    broken_by("ann", stage: :drafting, signer_id: "ann", db => move_set(edit db, :submitted)),
    broken_by("ann", stage: :drafting, db => edit_set(edit db, set => {
      set.first_signer_id = "bo"
    })),
  ] {
    expect broken.contains("both have signed")
  }
}

fn sign_as(edit db: State, signer_id: Text?, names: Names?) {
  edit_set(edit db, set => {
    set.first_signer_id = signer_id
    set.signed_names = names
  })
}

test "a set's first signature fixes both of its names" {
  expect broken_by("ann", stage: :drafting, db => sign_as(edit db, "ann", current_names)) == ""

  stage = each(Stage.drafting, Stage.submitted, Stage.accepted)
  for broken in [
    broken_by("ann", stage: :drafting, db => sign_as(edit db, "ann", none)),
    broken_by("ann", stage: :drafting, db => sign_as(edit db, "ann", earlier_names)),
    broken_by("ann", stage: :drafting, db => sign_as(edit db, none, current_names)),
    broken_by("ann", stage: stage, signer_id: "bo", db => sign_as(edit db, "bo", current_names)),
    broken_by("ann", stage: stage, signer_id: "bo", db => sign_as(edit db, none, none)),
    broken_by("ann", stage: stage, signer_id: "bo", db => sign_as(edit db, none, earlier_names)),
    broken_by("ann", stage: :drafting, signer_id: "bo", db => {
      edit_set(edit db, set => set.pairs.truncate(2))
      sign_as(edit db, none, earlier_names)
    }),
  ] {
    expect broken.contains("fixes both of its names")
  }
}

test "an older set can be given its names, but nothing else with them" {
  (moved_at, is_allowed) = each((start, true), (start + 1h, false))
  var before = sample_state(each(Stage.submitted, Stage.accepted, Stage.dissolved), "ann")
  sign_as(edit before, "ann", none)
  broken = broken_from(before, change_by(""), db => {
    sign_as(edit db, "ann", current_names)
    edit_set(edit db, set => { set.moved_at = moved_at })
  })

  expect (broken == "") == is_allowed
}

// ## The desk

test "only an editor decides, and not on their own set" {
  decision = each(Stage.accepted, Stage.passed)
  expect broken_by("ed", stage: :submitted, db => move_set(edit db, decision)) == ""
  for broken in [
    broken_by("cy", stage: :submitted, db => move_set(edit db, decision)),
    broken_by("ann", stage: :submitted, is_editor: true, db => move_set(edit db, decision)),
    broken_by("ann", stage: :submitted, db => edit_set(edit db, set => {
      set.editor_note = "Superb"
    })),
  ] {
    expect broken.contains("only an editor decides")
  }
}

fn send_back(edit db: State) {
  db.notes.put(("1", 1), "One more try?")
  edit_set(edit db, set => {
    set.stage = :drafting
    set.first_signer_id = none
    set.sent_back = SentBack { pairs: set.pairs, at: start, count: 1 }
  })
}

// Returns the rule that's broken if the editor sends set "1" back, and makes this edit too.
fn broken_by_sending_back(make_edit: fn(edit State)) -> Text {
  broken_by("ed", stage: :submitted, signer_id: "ann", db => {
    send_back(edit db)
    make_edit(edit db)
  })
}

// Returns the rule that's broken if Ann makes this edit once set "1" has been sent back.
fn broken_once_sent_back(make_edit: fn(edit State)) -> Text {
  var before = sample_state(:submitted, "ann")
  send_back(edit before)
  broken_from(before, change_by("ann"), make_edit)
}

fn shorten_sent_back(edit db: State) {
  edit_set(edit db, set => {
    set.sent_back = SentBack { pairs: set.pairs[..2], at: start, count: 1 }
  })
}

test "only an editor sends a set back, as it was signed" {
  expect broken_by_sending_back(_ => {}) == ""
  for broken in [
    broken_by("cy", stage: :submitted, db => send_back(edit db)),
    broken_by("ann", stage: :submitted, is_editor: true, db => send_back(edit db)),
    broken_by("ann", stage: :drafting, db => send_back(edit db)),
    broken_by(each("ann", "ed"), stage: :submitted, db => move_set(edit db, :drafting)),
    broken_by_sending_back(db => sign_as(edit db, "ann", earlier_names)),
    broken_by_sending_back(db => shorten_sent_back(edit db)),
    broken_once_sent_back(db => shorten_sent_back(edit db)),
  ] {
    expect broken.contains("sends a set back")
  }
}

test "a set isn't sent back while a writer is disabled" {
  expect broken_by_sending_back(db => db.departures.put("cy", start)) == ""
  writer_id = each("ann", "bo")
  expect broken_by_sending_back(db => db.departures.put(writer_id, start)).contains("is disabled")
}

test "a set that's sent back gets a note, and keeps it" {
  for broken in [
    broken_by_sending_back(db => db.notes.remove(("1", 1))),
    broken_once_sent_back(db => db.notes.remove(("1", 1))),
    broken_once_sent_back(db => db.notes.put(("1", each(1, 2)), "Superb")),
  ] {
    expect broken.contains("gets a note")
  }
}

test "after the deadline, only a set that was sent back takes a new answer" {
  (is_sent_back, is_swapped_in) = (each(true, false), each(true, false))
  var before = sample_state(:drafting, none)
  if is_sent_back { send_back(edit before) }
  broken = broken_from(before, change_by("ann", now: desserts.deadline), db => {
    if is_swapped_in { swap_pie(edit db, "ann") } else { put_answer(edit db, "bun", "ann", "bun") }
  })

  expect if is_sent_back and is_swapped_in { broken == "" } else { broken.contains("closed theme") }
}

test "a set keeps its names once it has reached the editor" {
  expect broken_once_sent_back(db => swap_pie(edit db, "ann")) == ""
  for broken in [
    broken_by_sending_back(db => sign_as(edit db, none, none)),
    broken_once_sent_back(db => sign_as(edit db, "ann", current_names)),
    broken_once_sent_back(db => {
      swap_pie(edit db, "ann")
      sign_as(edit db, none, none)
    }),
  ] {
    expect broken.contains("fixes both of its names")
  }
}

// Returns the rule that's broken by accepting Cy and Di's set, which has "Pie" as set "1" does.
fn broken_by_accepting_a_repeat(stage: Stage, theme_id: Str) -> Text {
  var before = sample_state(stage, none)
  for (text, author_id) in [("Pie", "cy"), ("Bun", "di"), ("Flan", "cy"), ("Mint", "di")] {
    put_answer(edit before, text, author_id, text, theme_id: theme_id)
  }

  pairs = [pair(before, "Bun", "Pie"), pair(before, "Flan", "Mint")]
  set = AnswerSet { theme_id, inviter_id: "cy", invitee_id: "di", pairs, moved_at: start }
  before.sets.insert("2", set.moved_to(:submitted, start))
  broken_from(before, change_by("ed"), db => db.sets.put("2", set.moved_to(:accepted, start)))
}

test "a theme's accepted sets have no identical answers" {
  expect broken_by_accepting_a_repeat(:accepted, "desserts").contains("no identical answers")
  expect broken_by_accepting_a_repeat(:accepted, "closed") == ""
  expect broken_by_accepting_a_repeat(each(Stage.submitted, Stage.passed), "desserts") == ""
}

// ## Endings and messages

test "a set that's accepted or over never changes" {
  stage = each(Stage.accepted, Stage.passed)
  expect broken_by("ann", stage: stage, db => move_set(edit db, :dissolved))
    .contains("never changes")
}

test "only its writers add to a set's messages" {
  message = Private("1", Message { author_id: "bo", text: "Hello", sent_at: start })
  expect broken_by("bo", db => db.messages.put(("1", "a"), message)) == ""
  expect broken_by(each("cy", "ed"), db => db.messages.put(("1", "a"), message))
    .contains("messages")
}

// ## Invariants

test "an answer's length and fingerprint come from its letters" {
  text = each("Mud pies", "Pot pie")
  broken = broken_by("ann", db => {
    put_answer(edit db, "new", "ann", "Mud pie")
    db.wordings.put("new", Private("ann", Wording { text, clue: "" }))
  })

  expect broken.contains("come from its letters")
}

test "a set is made of real answers to its theme" {
  broken = broken_by("ann", db => {
    var forged = invitation(db)
    forged.pairs[0].second.answer_id = each("mousse", "unknown")
    db.sets.put("2", forged)
  })

  expect broken.contains("real answers")
}

test "an answer that's in use isn't removed or offered again" {
  stage = each(Stage.invited, Stage.drafting, Stage.submitted, Stage.accepted)
  expect broken_by("ann", stage: stage, db => remove_answer(edit db, "pie")).contains("in use")
  expect broken_by("ann", stage: :accepted, db => db.sets.put("2", invitation(db)))
    .contains("in use")
}

test "the store won't take an answer that's in two sets" {
  stage = each(Stage.drafting, Stage.submitted, Stage.accepted)
  var db = sample_state(stage, none)
  expect db.sets.has_conflict("2", AnswerSet { ..invitation(db), stage: :drafting })
  expect not db.sets.has_conflict("2", AnswerSet { ..invitation(db), stage: :passed })
}

// The index would refuse this too, but only when the change is saved.
test "an answer is in one agreed or accepted set at most" {
  stage = each(Stage.drafting, Stage.submitted, Stage.accepted)
  var before = sample_state(stage, none)
  before.sets.insert("2", invitation(before))
  agreed = AnswerSet { ..invitation(before), stage: :drafting }
  expect broken_from(before, change_by("bo"), db => db.sets.put("2", agreed)).contains("in use")
}
