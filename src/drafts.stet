// What two writers do with their set once they can both read it.
import calls { Seen }
import server/backend { Tx, User }
import ./access
import ./bylines
import ./pairing
import ./set_mail
import ./set_rows { AnswerSet, Stage }
import ./sets { Leaving, Signing, Terms }
import ./state { State }

// The first signature fixes both names, and the second sends the set to the editor.
export mutation sign(user: User, edit db: State, edit tx: Tx, seen: Seen<Signing>) {
  // Each writer's signature leaves the set with just the names that they saw.
  claim if succeeds and (old db).sets.row(seen.value.terms.id)?.first_signer_id != user.id {
    db.sets.row(seen.value.terms.id)?.signed_names is some(names)
      and names.inviter == seen.value.inviter_name
      and names.invitee == seen.value.invitee_name
  }

  // And it's for just the answers and clues that they saw, since the set was last sent back.
  claim if succeeds {
    db.sets.row(seen.value.terms.id) is some(signed) and sets.are_terms_of(seen.value.terms, signed)
  }

  id = seen.value.terms.id
  set = bylines.fixed(db, access.set_to_move(db, user, id, :sign))
  seen.check_unchanged(Signing(db, id, set))
  partner_id = set.partner_of(user.id)
  if set.first_signer_id == partner_id {
    db.sets.put(id, set.moved_to(:submitted, tx.now))
    set_mail.tell_editors(edit tx, id, set)
  } else if set.first_signer_id != user.id {
    db.sets.put(id, AnswerSet { ..set, first_signer_id: user.id, moved_at: tx.now })
    set_mail.tell(edit tx, partner_id, id, :signed)
  }
}

// Drops the pair that has this answer.
export mutation drop_pair(
  user: User,
  edit db: State,
  edit tx: Tx,
  seen: Seen<Terms>,
  answer_id: Text,
) {
  set = sets.unchanged(db, user, seen, :drop_pair)
  pairs = set.pairs_without(answer_id)
  if pairs.size == set.pairs.size { fail calls.invalid("That pair isn't in this set.") }
  if not pairing.is_set(pairs, set.inviter_id, set.invitee_id) {
    fail calls.invalid("A set needs at least two pairs, and an answer from each of you.")
  }

  db.sets.put(seen.value.id, set.revised(pairs, tx.now))
}

// Ends the set, which frees both writers' answers.
export mutation leave(user: User, edit db: State, edit tx: Tx, seen: Seen<Leaving>) {
  // Whichever answers and clues it has by now.
  claim if (old db).sets.row(seen.value.id) is some(saved)
      and saved.has_writer(user.id)
      and saved.stage is :drafting | :submitted
      and (saved.stage, saved.pairs.size) == (seen.value.stage, seen.value.pair_count) {
    succeeds and db.sets.row(seen.value.id)?.stage == Stage.dissolved
  }

  set = access.set_to_move(db, user, seen.value.id, :leave)
  seen.check_unchanged(Leaving(seen.value.id, set))
  db.sets.put(seen.value.id, set.moved_to(:dissolved, tx.now))
  set_mail.tell(edit tx, set.partner_of(user.id), seen.value.id, :left)
}
