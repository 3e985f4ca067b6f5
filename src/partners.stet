// Who a writer could make a puzzle with. All that's sent of anyone else's answers is their lengths.
import server/backend { User }
import ../share/letters
import ../share/names { RawName }
import ./access
import ./account
import ./addresses
import ./answers { Words }
import ./pairing { Pair }
import ./pools { Pool }
import ./sets { ShownAnswer }
import ./state { State }

// A pair without its words. The writer who is shown in yellow wrote `yellow_count` of the two.
pub data Outline { length: Int, yellow_count: Int }

// `invitation_id` is the one that's open between the two writers, if there is one.
pub data Match {
  key writer_id: Text,
  name: RawName,
  address: Text,
  pairs: List<Outline>,
  invitation_id: Text?,
}

// One more answer of any of these lengths would make a set with each of these writers.
pub data Hint { lengths: List<Int>, names: List<RawName> }

pub data LengthCount { key length: Int, mine: Int, others: Int }
pub data Prospects { matches: List<Match>, hints: List<Hint>, lengths: List<LengthCount> }

// Gives the longest first.
pub fn outlines(pairs: [Pair], yellow_id: Str) -> List<Outline> {
  pairs.sorted_by(pair => -pair.first.length).map(pair => Outline {
    length: pair.first.length,
    yellow_count: [pair.first, pair.second].count(entry => entry.author_id == yellow_id),
  })
}

export query prospects(user: User, db: State, theme_id: Text) -> Prospects {
  // The user is matched with just those writers whose free answers make a set with theirs.
  claim succeeds
    and every found in result.matches { pools.have_a_set(db, theme_id, user.id, found.writer_id) }
  claim succeeds and every id: Text {
    if pools.has_no_collision(db) and pools.have_a_set(db, theme_id, user.id, id) {
      result.matches.any(found => found.writer_id == id)
    }
  }

  claim succeeds
    and every found in result.matches { db.addresses.row(found.writer_id) == found.address }

  pool = Pool(db, theme_id)
  Prospects {
    matches: matches(db, pool, theme_id, user.id),
    hints: hints(db, pool, user.id),
    lengths: length_counts(pool, user.id),
  }
}

// Gives those with the most pairs first.
fn matches(db: State, pool: Pool, theme_id: Str, my_id: Str) -> List<Match> {
  proved require pool.is_for(db, theme_id)
  claim every it in result { pools.have_a_set(db, theme_id, my_id, it.writer_id) }
  claim every it in result { db.addresses.row(it.writer_id) == it.address }
  claim every id: Text {
    if pools.has_no_collision(db) and pools.have_a_set(db, theme_id, my_id, id) {
      result.any(it => it.writer_id == id)
    }
  }

  var found = List<Match>()
  writer_ids = pool.writers_besides(my_id)
  for at, writer_id in writer_ids {
    invariant every id in writer_ids[..at] {
      if pools.has_no_collision(db) and pools.have_a_set(db, theme_id, my_id, id) {
        found.any(it => it.writer_id == id)
      }
    }

    if match_with(db, pool, theme_id, my_id, writer_id) is some(it) { found.push(it) }
  }

  prove every id: Text {
    if pools.have_a_set(db, theme_id, my_id, id) { writer_ids.has(id) }
  }

  found.sorted_by(it => (-it.pairs.size, it.name))
}

fn match_with(db: State, pool: Pool, theme_id: Str, my_id: Str, writer_id: Str) -> Match? {
  proved require pool.is_for(db, theme_id)
  spec has_set = pools.have_a_set(db, theme_id, my_id, writer_id)
  claim if result is some(found) { found.writer_id == writer_id and has_set }
  claim if result is some(found) { db.addresses.row(writer_id) == found.address }
  claim if has_set and pools.has_no_collision(db) { result is not none }

  prove every free: List<Pair> {
    if pools.has_no_collision(db) and pools.is_free_set(db, theme_id, free, my_id, writer_id) {
      pairing.is_set_from(
        free,
        my_id,
        pool.entries_of(my_id),
        writer_id,
        pool.entries_of(writer_id),
      )
    }
  } by {
    pools.has_free_set(pool, db, theme_id, free, my_id, writer_id)
  }

  pairs = try pool.best_set(my_id, writer_id)
  proof pools.gives_free_set(pool, db, theme_id, pairs, my_id, writer_id)
  Match {
    writer_id,
    name: account.name_of(db, writer_id),
    address: addresses.of(db, writer_id),
    pairs: outlines(pairs, my_id),
    invitation_id: db.open_invitation(theme_id, my_id, writer_id),
  }
}

// Gives the lengths that would bring the most new partners first.
fn hints(db: State, pool: Pool, my_id: Str) -> List<Hint> {
  mine = pool.answers_by(my_id)
  var names = Map<Int, List<Text>>()
  for id in pool.writers_besides(my_id) {
    if pool.best_set(my_id, id) is not none { continue }
    for length in pairing.missing_lengths(my_id, mine, id, pool.answers_by(id)) {
      names.get_or_insert(length, []).push(account.name_of(db, id))
    }
  }

  // Lengths that would bring the same writers share a hint.
  var lengths = Map<List<Text>, List<Int>>()
  for length, them in names { lengths.get_or_insert(them.sorted(), []).push(length) }

  found = lengths.map((them, wanted) => Hint { lengths: wanted.sorted(), names: them })
  found.sorted_by(hint => (-hint.names.size, hint.names))
}

fn length_counts(pool: Pool, my_id: Str) -> List<LengthCount> {
  mine = pool.answers_by(my_id)
  others = pool.writers_besides(my_id).flat_map(id => pool.answers_by(id))
  var counts = List<LengthCount>()
  for length in letters.shortest..=letters.longest {
    counts.push(LengthCount {
      length,
      mine: mine.count(entry => entry.length == length),
      others: others.count(entry => entry.length == length),
    })
  }

  counts
}

// What an invitation to one writer could hold. `answers` has all that the two have at the lengths
// that pair, longest first, and `suggested` has the ids in their largest set. If they have no set,
// those are empty and there's no address.
pub data Offer {
  partner_name: RawName,
  partner_address: Text?,
  answers: List<ShownAnswer>,
  suggested: List<Text>,
}

export query offer(user: User, db: State, theme_id: Text, partner_id: Text) -> Offer {
  pool = Pool(db, theme_id)
  best = pairing.entries_in(pool.best_set(user.id, partner_id) else [])
  entries = (pool.answers_by(user.id) + pool.answers_by(partner_id)).filter(
    entry => best.any(chosen => chosen.length == entry.length)
  )
  Offer {
    partner_name: account.name_of(db, partner_id),
    partner_address: if best.is_empty() { none } else { addresses.of(db, partner_id) },
    answers: entries.sorted_by(entry => -entry.length).map(entry => ShownAnswer {
      id: entry.answer_id,
      length: entry.length,
      is_yellow: entry.author_id == user.id,
      words: access.own_wording(db, user, entry.answer_id).map(it => Words(it)),
    }),
    suggested: best.map(entry => entry.answer_id),
  }
}

// Nobody is offered answers to invite with unless they're sent the partner's address too.
pub proof fn an_offer_has_an_address(user: User, db: State, theme_id: Text, partner_id: Text) {
  require offer(user, db, theme_id, partner_id) succeeds

  spec sent = offer(user, db, theme_id, partner_id)
  claim if not sent.answers.is_empty() {
    sent.partner_address is some(address) and db.addresses.row(partner_id) == address
  }
}
