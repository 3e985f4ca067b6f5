// A set, as its writers and the editors see it.
import calls { Seen }
import server/backend { Request, User }
import ../share/names { RawName, on_screen }
import ./access { Move, Side }
import ./addresses
import ./answers { Words }
import ./bylines
import ./pairing { Entry, Pair }
import ./repeats { Repeat }
import ./roles { Role }
import ./set_rows { AnswerSet, Stage }
import ./sound
import ./state { State, database }

// `words` is none until the user may read them.
pub data ShownAnswer { key id: Text, length: Int, is_yellow: Bool, words: Words? }
pub data ShownPair { first: ShownAnswer, second: ShownAnswer, may_drop: Bool }
pub data Writer { name: RawName, address: Text, has_signed: Bool }

// A move says what its screen showed, and is refused if that has changed. Dropping a pair, deciding
// and sending back go by these, signing goes by `Signing`, and leaving goes by `Leaving`. None of
// them has the signatures, so one writer's doesn't make the other start again. An answer's id
// stands for its clue too.
pub data Terms { id: Text, stage: Stage, answer_ids: List<Text>, times_sent_back: Int }

fn Terms.new(id: Str, set: AnswerSet) -> Terms {
  Terms {
    id,
    stage: set.stage,
    answer_ids: set.answer_ids(),
    times_sent_back: set.times_sent_back(),
  }
}

// A signature is for the names too. Other moves aren't, so a rename can't keep a partner from
// leaving.
pub data Signing { terms: Terms, inviter_name: RawName, invitee_name: RawName }

pub fn Signing.new(db: State, id: Str, set: AnswerSet) -> Signing {
  names = bylines.names(db, set)
  Signing { terms: Terms(id, set), inviter_name: names.inviter, invitee_name: names.invitee }
}

// Leaving isn't about the answers or the clues, so a partner can't hold it up by changing theirs.
pub data Leaving { id: Text, stage: Stage, pair_count: Int }

pub fn Leaving.new(id: Str, set: AnswerSet) -> Leaving {
  Leaving { id, stage: set.stage, pair_count: set.pairs.size }
}

// Returns the set if the user may make this move, and it's still as they saw it.
pub fn unchanged(db: State, user: User, seen: Seen<Terms>, move: Move) -> AnswerSet {
  set = access.set_to_move(db, user, seen.value.id, move)
  seen.check_unchanged(Terms(seen.value.id, set))
  set
}

// A writer sees their own name and answers in yellow, and an editor sees the inviter's. The
// editors' notes come oldest first. `earlier_answers` is what they last sent back, if that has
// returned. It can't be sent back while it has `disabled_notices`.
pub data ShownSet {
  terms: Terms,
  signing: Signing,
  leaving: Leaving,
  theme_id: Text,
  theme_title: Text,
  moved_at: Moment,
  side: Side,
  yellow: Writer,
  blue: Writer,
  pairs: List<ShownPair>,
  repeats: List<Repeat>,
  earlier_answers: List<ShownAnswer>,
  moves: List<Move>,
  is_sent_back: Bool,
  notes: List<Text>,
  disabled_notices: List<Text>,
}

export query one(user: User, db: State, id: Text) -> ShownSet {
  claim if succeeds {
    db.sets.row(id) is some(saved)
      and if user.id == saved.invitee_id {
        are_writers_of(db, saved, result.blue, result.yellow)
      } else {
        are_writers_of(db, saved, result.yellow, result.blue)
      }
  }

  claim if succeeds {
    db.sets.row(id) is some(saved)
      and repeats.are_marks_of(db, user, as_shown(saved, user), result.repeats)
  }

  // A mark never tells a writer of an accepted set that isn't theirs.
  claim if succeeds and user.role < Role.editor.rank() {
    every repeat in result.repeats { db.sets.row(repeat.source.id)?.has_writer(user.id) == true }
  }

  // Whoever can decide on the set sees a mark exactly when it can't be accepted.
  claim if succeeds and result.moves.has(:decide) {
    db.sets.row(id) is some(saved)
      and (result.repeats.size > 0) == sound.repeats_an_accepted_answer(db, id, saved)
  }

  claim if succeeds {
    db.sets.row(id) is some(saved) and (result.disabled_notices.size > 0) == is_held_up(db, saved)
  }

  (set, side) = access.set(db, user, id)
  yellow_id = if side is :invitee { set.invitee_id } else { set.inviter_id }
  moves = access.moves(user, set)
  earlier =
    pairing.entries_in(access.earlier_pairs(set, side).sorted_by(pair => -pair.first.length))
  ShownSet {
    terms: Terms(id, set),
    signing: Signing(db, id, set),
    leaving: Leaving(id, set),
    theme_id: set.theme_id,
    theme_title: access.theme(db, set.theme_id).title,
    moved_at: set.moved_at,
    side,
    yellow: writer(db, set, yellow_id),
    blue: writer(db, set, set.partner_of(yellow_id)),
    pairs: set.pairs.sorted_by(pair => -pair.first.length).map(pair => ShownPair {
      first: shown_answer(db, user, id, pair.first, yellow_id),
      second: shown_answer(db, user, id, pair.second, yellow_id),
      may_drop: moves.has(:drop_pair) and can_spare(set, pair),
    }),
    repeats: repeats.in_set(db, user, set),
    earlier_answers: earlier.map(entry => shown_answer(db, user, id, entry, yellow_id)),
    moves,
    is_sent_back: set.is_sent_back(),
    notes: notes_on(db, id, set),
    disabled_notices: disabled_notices(db, set),
  }
}

// A sentence for each writer of a draft or a waiting set whose account is disabled.
pub fn disabled_notices(db: State, set: AnswerSet) -> List<Text> {
  claim (result.size > 0) == is_held_up(db, set)

  if set.stage is not (:drafting | :submitted) { return [] }
  var notices = List<Text>()
  names = bylines.names(db, set)
  if db.departures.has(set.inviter_id) { notices.push(disabled_notice(names.inviter)) }
  if db.departures.has(set.invitee_id) { notices.push(disabled_notice(names.invitee)) }
  notices
}

fn disabled_notice(name: Str) -> Text {
  "{on_screen(name)}'s account is disabled, so they can't sign or revise this set."
}

// Whether the set is on the desk, with nobody to decide on it. This isn't part of `one`, since a
// query that takes the State can't read the accounts.
export query needs_editor(user: User, request: Request, id: Text) -> Bool {
  (set, _) = database.read(request, db => access.set(db, user, id))
  set.stage is :submitted
    and not database.members().list().items.any(member => access.could_decide(member, set))
}

// The notes that it was sent back with, and then the one that came with its decision.
fn notes_on(db: State, id: Str, set: AnswerSet) -> List<Text> {
  var notes = db.notes.all().under(id).values().map(note => Text(note))
  if not set.editor_note.is_blank() { notes.push(set.editor_note) }
  notes
}

fn writer(db: State, set: AnswerSet, id: Str) -> Writer {
  Writer {
    name: bylines.name_of(db, set, id),
    address: addresses.of(db, id),
    has_signed: set.has_signed(id),
  }
}

fn can_spare(set: AnswerSet, pair: Pair) -> Bool {
  pairing.is_set(set.pairs_without(pair.first.answer_id), set.inviter_id, set.invitee_id)
}

fn shown_answer(db: State, user: User, set_id: Str, entry: Entry, yellow_id: Str) -> ShownAnswer {
  id = entry.answer_id
  wording = if entry.author_id == user.id {
    access.own_wording(db, user, id)
  } else {
    access.shared_wording(db, user, set_id, id)
  }

  ShownAnswer {
    id,
    length: entry.length,
    is_yellow: entry.author_id == yellow_id,
    words: wording.map(it => Words(it)),
  }
}

// Anyone but its writers is shown a draft's pairs as they were sent back.
spec fn as_shown(saved: AnswerSet, user: User) -> AnswerSet {
  if saved.stage is :drafting
      and not saved.has_writer(user.id)
      and saved.sent_back is some(version) {
    AnswerSet { ..saved, pairs: version.pairs }
  } else {
    saved
  }
}

// Whether these have the addresses of the set's writers, and any names that it was signed with.
spec fn are_writers_of(db: State, set: AnswerSet, inviter: Writer, invitee: Writer) -> Bool {
  db.addresses.row(set.inviter_id) == inviter.address
    and db.addresses.row(set.invitee_id) == invitee.address
    and if set.signed_names is some(names) {
      names.inviter == inviter.name and names.invitee == invitee.name
    }
}

// Whether it's a draft or a waiting set, and one of its writers is disabled.
pub spec fn is_held_up(db: State, set: AnswerSet) -> Bool {
  set.stage is :drafting | :submitted
    and (db.departures.row(set.inviter_id) is not none
      or db.departures.row(set.invitee_id) is not none)
}

// Whether these have just the set's answers, and are from after it was last sent back.
pub spec fn are_terms_of(terms: Terms, set: AnswerSet) -> Bool {
  terms.times_sent_back == (set.sent_back?.count else 0)
    and every id: Text { terms.answer_ids.has(id) == set.has_answer(id) }
}
