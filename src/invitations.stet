// Inviting another writer to make a set, and answering an invitation. An invitation's answers never
// change, so its id is enough to say what's being agreed to.
import calls
import server/backend { Tx, User }
import ./access
import ./pairing { Pair }
import ./pools { Pool }
import ./set_mail
import ./set_rows { AnswerSet, Stage }
import ./sound
import ./state { State }

// This keeps one writer from pestering another.
const most_invitations = 5

// Pairs up the chosen answers, and returns the new set's id.
export mutation invite(
  user: User,
  edit db: State,
  edit tx: Tx,
  theme_id: Text,
  partner_id: Text,
  answer_ids: List<Text>,
) -> Text {
  // Any set of the two writers' free answers is taken, if the theme is open and the user may ask.
  spec may_invite =
    (old db).is_open(theme_id, old tx.now) and may_ask(old db, theme_id, user.id, partner_id)
  claim every chosen: List<Pair> {
    if may_invite
        and is_choice_of(answer_ids, chosen)
        and pools.has_no_collision(old db)
        and pools.is_free_set(old db, theme_id, chosen, user.id, partner_id) {
      succeeds
    }
  }

  // What's saved is an invitation to that partner, with no answer that the user didn't choose.
  claim if succeeds {
    db.sets.row(result) is some(set)
      and set.stage is :invited
      and (set.theme_id, set.inviter_id, set.invitee_id) == (theme_id, user.id, partner_id)
      and is_choice_of(answer_ids, set.pairs)
  }

  if not access.theme(db, theme_id).is_open(tx.now) {
    fail calls.invalid("This theme's deadline has passed, so it takes no new invitations.")
  }

  check_may_ask(db, theme_id, user.id, partner_id)
  pairs = pair_up(db, theme_id, user.id, partner_id, answer_ids)
  id = tx.new_id()
  db.sets.insert(id, AnswerSet {
    theme_id,
    inviter_id: user.id,
    invitee_id: partner_id,
    pairs,
    moved_at: tx.now,
  })

  set_mail.tell(edit tx, partner_id, id, :invited)
  id
}

fn check_may_ask(db: State, theme_id: Str, my_id: Str, partner_id: Str) {
  claim succeeds == may_ask(db, theme_id, my_id, partner_id)

  if partner_id == my_id { fail calls.invalid("You can't invite yourself.") }
  if db.open_invitation(theme_id, my_id, partner_id) is not none {
    fail calls.invalid("The two of you already have an invitation open. It's under My sets.")
  }

  sent = db.sets.count_by(it => it.sent, (theme_id, my_id, partner_id))
  if sent >= most_invitations {
    fail calls.invalid("You've invited them {sent} times on this theme. They can still invite you.")
  }
}

fn pair_up(
  db: State,
  theme_id: Str,
  my_id: Str,
  partner_id: Str,
  answer_ids: [Text],
) -> List<Pair> {
  claim if succeeds {
    pools.is_free_set(db, theme_id, result, my_id, partner_id) and is_choice_of(answer_ids, result)
  }

  claim every chosen: List<Pair> {
    if is_choice_of(answer_ids, chosen)
        and pools.has_no_collision(db)
        and pools.is_free_set(db, theme_id, chosen, my_id, partner_id) {
      succeeds
    }
  }

  pool = Pool(db, theme_id)
  mine = pool.answers_by(my_id).filter(entry => answer_ids.has(entry.answer_id))
  theirs = pool.answers_by(partner_id).filter(entry => answer_ids.has(entry.answer_id))
  pairs = pairing.best_pairs(mine, theirs)
  prove every chosen: List<Pair> {
    if is_choice_of(answer_ids, chosen)
        and pools.has_no_collision(db)
        and pools.is_free_set(db, theme_id, chosen, my_id, partner_id) {
      mine.size + theirs.size == answer_ids.size
        and pairs.size == chosen.size
        and pairing.make_a_set(pairs, my_id, partner_id)
    }
  } by {
    pools.has_free_set(pool, db, theme_id, chosen, my_id, partner_id)
    prove pairing.is_set_from(chosen, my_id, mine, partner_id, theirs)
    pairing.finds_a_set(my_id, mine, partner_id, theirs, chosen)
    pairing.finds_the_most(mine, theirs, chosen)
    pairing.needs_two_answers_a_pair(mine, theirs, pairs)
    prove mine.all_distinct(entry => entry.answer_id)
      and theirs.all_distinct(entry => entry.answer_id)
    prove every one in mine {
      every other in theirs { one.answer_id != other.answer_id }
    }

    pigeonhole(mine + theirs, entry => entry.answer_id, answer_ids)
  }

  if mine.size + theirs.size != answer_ids.size {
    fail calls.invalid("One of those answers has just been removed, or used in another set.")
  }

  if pairs.size * 2 != answer_ids.size {
    fail calls.invalid("Each answer needs a pair of the same length, and no two can be identical.")
  }

  if not pairing.is_set(pairs, my_id, partner_id) {
    fail calls.invalid("A set needs at least two pairs, and an answer from each of you.")
  }

  pairs
}

// From here on, the two writers can read each other's answers in this set.
export mutation accept(user: User, edit db: State, edit tx: Tx, id: Text) {
  // The invited writer can always accept an open invitation, unless its sender has left the paper.
  claim succeeds
    == ((old db).sets.row(id) is some(sent)
      and sent.stage is :invited
      and sent.invitee_id == user.id
      and (old db).departures.row(sent.inviter_id) is none)

  // It makes the set a draft, and invitations with any of its answers lapse. Nothing else changes.
  claim identical(db, State { ..old db, sets: db.sets })
  claim if succeeds and (old db).sets.row(id) is some(sent) {
    every other_id: Text {
      identical(db.sets.row(other_id), match (old db).sets.row(other_id) {
        some(other) if other_id == id =>
          some(AnswerSet { ..other, stage: :drafting, moved_at: old tx.now })
        some(other) if sent.answer_ids().any(it => other.offers(it)) =>
          some(AnswerSet { ..other, stage: :lapsed, moved_at: old tx.now })
        untouched => untouched
      })
    }
  }

  // Each of those has lost an answer, as `rules.lapses_have_cause` asks.
  claim every other_id: Text {
    if (old db).sets.row(other_id) is some(was)
        and was.stage is not :lapsed
        and db.sets.row(other_id)?.stage == Stage.lapsed {
      sound.has_lost_an_answer(db, was)
    }
  }

  claim if succeeds and sound.rows_are_sound(old db) { sound.takes_each_answer_once(db) }

  set = access.set_to_move(db, user, id, :accept)
  if db.departures.has(set.inviter_id) {
    fail calls.invalid(
      "The writer who invited you has left the paper, so they couldn't sign the set."
    )
  }

  db.sets.put(id, set.moved_to(:drafting, tx.now))
  lapse_those_with(edit db, set.answer_ids(), tx.now)
  set_mail.tell(edit tx, set.inviter_id, id, :agreed)

  // These say how the lapsed invitations lost their answers, which saves the prover a long search.
  prove db.sets.row(id) is some(agreed)
    and every answer_id in set.answer_ids() { agreed.takes(answer_id) }
  prove every answer_id in set.answer_ids() { sound.is_taken(db, answer_id) }
}

export mutation decline(user: User, edit db: State, edit tx: Tx, id: Text) {
  db.sets.put(id, access.set_to_move(db, user, id, :decline).moved_to(:declined, tx.now))
}

export mutation withdraw(user: User, edit db: State, edit tx: Tx, id: Text) {
  db.sets.put(id, access.set_to_move(db, user, id, :withdraw).moved_to(:withdrawn, tx.now))
}

// Ends the open invitations that offer any of these answers, which are no longer free.
pub fn lapse_those_with(edit db: State, answer_ids: [Text], now: Moment) {
  claim identical(db, State { ..old db, sets: db.sets })
  claim every id: Text {
    identical(db.sets.row(id), match (old db).sets.row(id) {
      some(set) if answer_ids.any(it => set.offers(it)) =>
        some(AnswerSet { ..set, stage: :lapsed, moved_at: now })
      untouched => untouched
    })
  }

  ids = answer_ids.flat_map(answer_id => db.sets.all_with_key(it => it.offered, answer_id).keys())
  prove every id: Text {
    ids.has(id) == ((old db).sets.row(id) is some(set) and answer_ids.any(it => set.offers(it)))
  }

  for at, id in ids {
    invariant every other: Text {
      identical(db.sets.row(other), match (old db).sets.row(other) {
        some(set) if ids[..at].has(other) =>
          some(AnswerSet { ..set, stage: :lapsed, moved_at: now })
        untouched => untouched
      })
    }

    set = db.sets.get(id) else continue
    if set.stage is :invited { db.sets.put(id, set.moved_to(:lapsed, now)) }
  }
}

// ## What the claims mean

spec fn may_ask(db: State, theme_id: Str, my_id: Str, partner_id: Str) -> Bool {
  my_id != partner_id
    and (every id: Text {
      if db.sets.row(id) is some(set) and set.theme_id == theme_id and set.stage is :invited {
        not (set.has_writer(my_id) and set.has_writer(partner_id))
      }
    })
    and db.sets.rows_with(it => it.sent, (theme_id, my_id, partner_id)).size() < 5
}

// Whether these are the ids of the answers in these pairs.
spec fn is_choice_of(answer_ids: [Text], pairs: [Pair]) -> Bool {
  answer_ids.size == 2 * pairs.size and every pair in pairs {
    answer_ids.has(pair.first.answer_id) and answer_ids.has(pair.second.answer_id)
  }
}
