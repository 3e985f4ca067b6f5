// Who may see and do what. Queries and mutations get their rows from these functions, and don't
// test the user themselves.
import calls
import server/backend { User }
import server/members { Member }
import server/private_rows
import ./answer_rows { Answer, Wording }
import ./pairing { Entry, Pair }
import ./roles { Role }
import ./set_rows { AnswerSet, Message, Stage }
import ./state { State, Theme }

pub fn is_editor(user: User) -> Bool { user.role >= Role.editor.rank() }
pub fn is_admin(user: User) -> Bool { user.role >= Role.admin.rank() }

// Everyone who is signed in may read every theme.
pub fn theme(db: State, id: Str) -> Theme {
  db.themes.get(id) else fail calls.not_found("There's no such theme.")
}

// ## Answers

pub fn own_answer(db: State, user: User, id: Str) -> Answer {
  if db.answers.get(id) is some(answer) and answer.author_id == user.id and not answer.is_removed {
    return answer
  }

  fail calls.not_found("That answer has been edited or removed.")
}

// Gives none if the answer is someone else's.
pub fn own_wording(db: State, user: User, answer_id: Str) -> Wording? {
  claim if result is not none { db.wordings.row(answer_id)?.owner == user.id }

  stored = try db.wordings.get(answer_id)
  stored.read(private_rows.read_as(user.id))
}

// Gives someone else's answer to a user who may read it in this set, and none to anyone else.
pub fn shared_wording(db: State, user: User, set_id: Str, answer_id: Str) -> Wording? {
  // It's in a set that the user has agreed to, or as both writers signed it for the editors.
  claim if result is not none {
    db.sets.row(set_id) is some(saved)
      and if user.id == saved.inviter_id or user.id == saved.invitee_id {
        saved.has_answer(answer_id)
          and saved.stage is not (:invited | :declined | :withdrawn | :lapsed)
      } else {
        user.role >= Role.editor.rank() and match saved.stage {
          :submitted | :accepted | :passed =>
            saved.has_answer(answer_id) or saved.had_answer(answer_id)
          :drafting => saved.had_answer(answer_id)
          else => false
        }
      }
  }

  (seen, side) = try as_seen(try db.sets.get(set_id), user)
  is_in_set = seen.stage.was_agreed and seen.answer_ids().has(answer_id)
  if not (is_in_set or (side is :editor and seen.sent_back_ids().has(answer_id))) { return none }
  stored = try db.wordings.get(answer_id)
  stored.read(private_rows.read_as(stored.owner))
}

// ## Sets

pub type Side = inviter | invitee | editor
pub type Move = accept | decline | withdraw | sign | drop_pair | revise | leave | decide | talk

// An editor who wrote half of a set is only a writer there.
fn side_in(saved: AnswerSet, user: User) -> Side? {
  if user.id == saved.inviter_id { return :inviter }
  if user.id == saved.invitee_id { return :invitee }
  if is_editor(user) and (saved.stage.is_with_editor or saved.is_sent_back()) {
    :editor
  } else {
    none
  }
}

// The set as the user may see it. An editor isn't shown what's been done since it was sent back.
fn as_seen(take saved: AnswerSet, user: User) -> (AnswerSet, Side)? {
  side = try side_in(saved, user)
  (if side is :editor { try saved.for_editors() } else { saved }, side)
}

table may(move: Move, side: Side, stage: Stage) -> Bool {
  :accept or :decline | :invitee             | :invited                => true
  :withdraw           | :inviter             | :invited                => true
  :sign or :drop_pair | :inviter or :invitee | :drafting               => true
  :revise             | :inviter or :invitee | :drafting               => true
  :leave              | :inviter or :invitee | :drafting or :submitted => true
  :decide             | :editor              | :submitted              => true
  :talk               | _                    | :declined or :withdrawn or :lapsed or :dissolved => false
  :talk               | :inviter or :invitee | _                       => true
  _                   | _                    | _                       => false
}

table who_may(move: Move) -> Str {
  :accept or :decline => "Only the writer who was invited can answer an invitation."
  :withdraw           => "Only the writer who sent an invitation can withdraw it."
  :sign or :drop_pair or :revise or :leave or :talk => "Only a set's two writers can do that."
  :decide             => "Only an editor who didn't write it can decide on a set."
}

// Why a move is refused at this stage, for someone whose screen showed an earlier one.
table why_not_now(stage: Stage) -> Str {
  :invited   => "This invitation hasn't been accepted yet."
  :declined  => "This invitation was declined."
  :withdrawn => "This invitation was withdrawn."
  :lapsed    => "This invitation has lapsed, since one of its answers is no longer free."
  :drafting  => "This invitation has been accepted, and the set isn't signed by both writers yet."
  :dissolved => "One of the writers has left this set."
  :submitted => "This set has already gone to the editor."
  :accepted  => "An editor has already accepted this set."
  :passed    => "An editor has already passed on this set."
}

// A stranger can't tell that the set exists.
pub fn set(db: State, user: User, id: Str) -> (AnswerSet, Side) {
  // Anyone but its writers is only given a draft as it was sent back.
  claim if succeeds
      and db.sets.row(id) is some(saved)
      and saved.stage is :drafting
      and not saved.has_writer(user.id) {
    saved.sent_back is some(version)
      and result.0.pairs == version.pairs
      and result.0.moved_at == version.at
      and result.0.first_signer_id is none
  }

  if db.sets.get(id) is some(saved) and as_seen(saved, user) is some(seen) { return seen }
  fail calls.not_found("That set isn't yours to see, or its writers have taken it back.")
}

pub fn own_sets(db: State, user: User) -> Map<Text, AnswerSet> {
  db.sets.all_with_key(it => it.writer, user.id).to_map()
}

// The sets as the editors see them, by id, in the order in which they last moved.
pub fn desk(db: State, user: User) -> Map<Text, AnswerSet> {
  if not is_editor(user) { return Map() }
  var sets = db.sets.all_by(it => it.desk).to_map()
  for _, edit saved in sets {
    saved = saved.for_editors() else panic("the index has only what editors see")
  }

  sets
}

// The accepted sets on a theme that the user may open, with their ids, in the order of their
// acceptance. Writers aren't told of other people's.
pub fn accepted_sets(db: State, user: User, theme_id: Str) -> List<(Text, AnswerSet)> {
  claim every row in result {
    identical(db.sets.row(row.0), some(row.1)) and is_accepted_for(row.1, user, theme_id)
  }

  claim every id: Text {
    if db.sets.row(id) is some(saved) and is_accepted_for(saved, user, theme_id) {
      result.has((id, saved))
    }
  }

  accepted = db.sets.all_with_key(it => it.accepted, theme_id).to_list()
  readable = accepted.filter(((_, saved)) => side_in(saved, user) is not none)
  prove every id: Text {
    if db.sets.row(id) is some(saved) and is_accepted_for(saved, user, theme_id) {
      accepted.has((id, saved)) and readable.has((id, saved))
    }
  }

  readable.sorted_by(row => row.1.moved_at)
}

// Whether it's an accepted set on this theme, and the user wrote it or is an editor.
pub spec fn is_accepted_for(saved: AnswerSet, user: User, theme_id: Str) -> Bool {
  saved.stage is :accepted
    and saved.theme_id == theme_id
    and (user.id == saved.inviter_id
      or user.id == saved.invitee_id
      or user.role >= Role.editor.rank())
}

// The answers whose words the user may read, in a set that they can see.
pub fn readable_entries(user: User, seen: AnswerSet) -> List<Entry> {
  claim every entry: Entry { result.has(entry) == is_readable(user, seen, entry) }

  seen.entries().filter(entry => seen.stage.was_agreed or entry.author_id == user.id)
}

pub spec fn is_readable(user: User, seen: AnswerSet, entry: Entry) -> Bool {
  (any pair in seen.pairs { pair.first == entry or pair.second == entry })
    and (entry.author_id == user.id
      or seen.stage is not (:invited | :declined | :withdrawn | :lapsed))
}

// The version that was last sent back, for an editor to compare with the one that has returned.
pub fn earlier_pairs(seen: AnswerSet, side: Side) -> List<Pair> {
  if side is :editor and seen.stage.is_with_editor { seen.sent_back?.pairs else [] } else { [] }
}

// The page offers just these, so it offers only what the server would allow.
pub fn moves(user: User, saved: AnswerSet) -> List<Move> {
  side = side_in(saved, user) else return []
  Move.all.filter(move => may(move, side, saved.stage))
}

// Returns the set if the user may make this move now, and otherwise says why not.
pub fn set_to_move(db: State, user: User, id: Str, move: Move) -> AnswerSet {
  (saved, side) = set(db, user, id)
  if may(move, side, saved.stage) { return saved }
  if not Stage.all.any(stage => may(move, side, stage)) { fail calls.forbidden(who_may(move)) }
  if saved.is_sent_back() {
    fail calls.invalid("This set has been sent back to its writers.")
  }

  fail calls.invalid(why_not_now(saved.stage))
}

// Returns the set and the answer, if it's the user's own and they may change it there now.
pub fn answer_to_revise(db: State, user: User, set_id: Str, id: Str) -> (AnswerSet, Answer) {
  claim if succeeds {
    identical(db.sets.row(set_id), some(result.0))
      and identical(db.answers.row(id), some(result.1))
      and result.0.stage is :drafting
      and result.0.has_entry(result.1.entry(id))
      and result.0.has_answer(id)
      and result.1.author_id == user.id
  }

  saved = set_to_move(db, user, set_id, :revise)
  if db.answers.get(id) is some(answer) and saved.entries().has(answer.entry(id)) {
    if answer.author_id == user.id { return (saved, answer) }
    fail calls.forbidden("Only the writer of an answer can swap it or change its clue.")
  }

  fail calls.invalid("That answer has been changed, or is no longer in this set.")
}

// Whether this account could sign in now, and decide on the set. An invited one has no password
// yet.
pub fn could_decide(member: Member, saved: AnswerSet) -> Bool {
  member.role >= Role.editor.rank()
    and not (member.disabled or member.invited or saved.has_writer(member.id))
}

// Gives a set's messages to its two writers, and an empty list to anyone else.
pub fn messages(db: State, user: User, set_id: Str) -> List<Message> {
  claim if not result.is_empty() {
    db.sets.row(set_id) is some(saved)
      and (user.id == saved.inviter_id or user.id == saved.invitee_id)
  }

  claim every message in result { was_said_in(db, set_id, message.text) }

  if db.sets.get(set_id)?.has_writer(user.id) != true { return [] }
  reader = private_rows.read_as(set_id)
  rows = db.messages.all().under(set_id).to_list()
  prove every row in rows { db.messages.row((set_id, row.0.1)) == row.1 }
  rows.filter_map(((_, stored)) => copy stored.read(reader))
}

// Whether one of this set's own messages has that text.
pub spec fn was_said_in(db: State, set_id: Str, text: Str) -> Bool {
  any id: Text {
    db.messages.row((set_id, id)) is some(stored)
      and stored.read(private_rows.read_as(set_id)) is some(message)
      and message.text == text
  }
}
