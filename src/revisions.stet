// How a writer changes their own answers in a draft.
//
// Proving the store's rules of these mutations takes a long search, which `prove` steps here can
// push over its limit. If a proof lacks a fact, try a claim on a helper, as `save_copy` has.
import calls
import server/backend { Tx, User }
import server/private_rows { Private }
import ./access
import ./answer_rows { Answer, Clue, Wording }
import ./answers { Words }
import ./invitations
import ./pairing
import ./sound
import ./state { State }

// Puts one of the user's free answers in place of another of theirs, which is then free.
export mutation swap(
  user: User,
  edit db: State,
  edit tx: Tx,
  set_id: Text,
  answer_id: Text,
  new_id: Text,
) {
  (set, outgoing) = access.answer_to_revise(db, user, set_id, answer_id)
  incoming = access.own_answer(db, user, new_id)
  if incoming.theme_id != set.theme_id { fail calls.invalid("That answer is for another theme.") }
  if db.is_taken(new_id) { fail calls.invalid("That answer is in a set already.") }
  if incoming.length != outgoing.length {
    fail calls.invalid("That has {incoming.length} letters, and this pair needs {outgoing.length}.")
  }

  entry = incoming.entry(new_id)
  if pairing.is_placed(entry, set.pairs) {
    fail calls.invalid("This set already has an answer with those letters.")
  }

  db.sets.put(set_id, set.swapped(outgoing.entry(answer_id), entry, tx.now))
  invitations.lapse_those_with(edit db, [new_id], tx.now)
}

// Adds an answer and swaps it in. If the swap is refused, the answer isn't saved either.
export mutation swap_typed(
  user: User,
  edit db: State,
  edit tx: Tx,
  set_id: Text,
  answer_id: Text,
  words: Words,
) {
  (set, _) = access.answer_to_revise(db, user, set_id, answer_id)
  if not set.is_sent_back() { answers.check_open(db, set.theme_id, tx.now) }
  new_id = answers.save_new(edit db, edit tx, user, set.theme_id, words.to_saved())
  swap(user, edit db, edit tx, set_id, answer_id, new_id)
}

// The set gets a copy of the answer with the new clue, so any other set still shows the old one.
export mutation set_clue(
  user: User,
  edit db: State,
  edit tx: Tx,
  set_id: Text,
  answer_id: Text,
  clue: Clue,
) {
  (set, answer) = access.answer_to_revise(db, user, set_id, answer_id)
  was = access.own_wording(db, user, answer_id) else panic("an answer's words are its author's")
  if was.clue == clue { return }
  answers.check_clue(clue)
  new_id = tx.new_id()
  save_copy(edit db, answer_id, answer, new_id, Wording { ..was, clue })
  db.sets.put(set_id, set.swapped(answer.entry(answer_id), answer.entry(new_id), tx.now))
  if answer.copy_of is not none { delete_unless_shown(edit db, answer_id) }
}

// Removes the answer, and saves a copy of it with this wording.
fn save_copy(edit db: State, id: Str, answer: Answer, new_id: Str, take wording: Wording) {
  // The proof of `rules.counts_come_from_letters` needs this, to see that what's saved is what was
  // counted below.
  claim db.wordings.row(new_id) is some(stored)
    and stored.read(private_rows.read_as(answer.author_id)) == wording

  if wording.length() != answer.length or wording.fingerprint() != answer.fingerprint {
    panic("an answer's length and fingerprint come from its letters")
  }

  db.answers.put(id, Answer { ..answer, is_removed: true })
  db.answers.insert(new_id, Answer { ..answer, copy_of: id })
  db.wordings.insert(new_id, Private(answer.author_id, wording))
}

// There's no limit on changing a clue, so keeping every copy would let one writer fill the server.
fn delete_unless_shown(edit db: State, answer_id: Str) {
  // It never deletes an answer that a set has. No other proof needs these.
  claim if sound.answers_in_use_are_there(old db) { sound.answers_in_use_are_there(db) }
  claim if sound.sets_have_real_answers(old db) { sound.sets_have_real_answers(db) }

  if db.is_shown(answer_id) { return }
  db.answers.remove(answer_id)
  db.wordings.remove(answer_id)
}
