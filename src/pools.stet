// The answers to a theme that are free to be paired.
part proofs/pools

import ./pairing { Entry, Pair }
import ./sound
import ./state { State }

pub type Pool { by_writer: Map<Text, List<Entry>> }

pub fn Pool.new(db: State, theme_id: Str) -> Pool {
  claim result.is_for(db, theme_id)

  var by_writer = Map<Text, List<Entry>>()
  for row in db.answers.all_with_key(it => it.theme, theme_id) {
    invariant every writer_id, entries in by_writer {
      entries.all_distinct(entry => entry.answer_id) and every entry in entries {
        entry.author_id == writer_id
          and is_free(db, theme_id, entry)
          and not _rest.rows_left().has(entry.answer_id)
      }
    }

    invariant every entry: Entry {
      if is_free(db, theme_id, entry) {
        _rest.rows_left().has(entry.answer_id)
          or (by_writer.get(entry.author_id) is some(entries) and entries.has(entry))
      }
    }

    answer = row.value()
    if db.is_taken(row.key()) or db.departures.has(answer.author_id) { continue }
    by_writer.get_or_insert(answer.author_id, []).push(answer.entry(row.key()))
  }

  Pool { by_writer }
}

pub fn Pool.answers_by(self, writer_id: Str) -> List<Entry> {
  claim result == @entries_of(writer_id)

  @by_writer.get(writer_id) else []
}

pub fn Pool.writers_besides(self, writer_id: Str) -> List<Text> {
  claim every id: Text {
    if id != writer_id and @entries_of(id).size > 0 { result.has(id) }
  }

  @by_writer.keys().filter(id => id != writer_id)
}

// Gives none if the two writers don't have enough for a set.
pub fn Pool.best_set(self, my_id: Str, their_id: Str) -> List<Pair>? {
  spec mine = @entries_of(my_id)
  spec theirs = @entries_of(their_id)
  claim if result is some(found) {
    pairing.make_a_set(found, my_id, their_id) and pairing.come_from(found, mine, theirs)
  }

  claim every rival: List<Pair> {
    if pairing.is_set_from(rival, my_id, mine, their_id, theirs) {
      result is some(found) and found.size >= rival.size
    }
  }

  pairs = pairing.best_pairs(@answers_by(my_id), @answers_by(their_id))
  prove every rival: List<Pair> {
    if pairing.is_set_from(rival, my_id, mine, their_id, theirs) {
      pairing.make_a_set(pairs, my_id, their_id) and pairs.size >= rival.size
    }
  } by {
    pairing.finds_a_set(my_id, mine, their_id, theirs, rival)
    pairing.finds_the_most(mine, theirs, rival)
  }

  if pairing.is_set(pairs, my_id, their_id) { pairs } else { none }
}

pub fn Pool.match_count(self, my_id: Str) -> Int {
  @writers_besides(my_id).count(their_id => @best_set(my_id, their_id) is not none)
}

// ## What the claims mean

// Whether it has each of the theme's free answers once, under its author, and nothing else.
pub spec fn Pool.is_for(self, db: State, theme_id: Str) -> Bool {
  (every id: Text {
    every entry in @entries_of(id) { entry.author_id == id and is_free(db, theme_id, entry) }
  })
    and (every entry: Entry {
      if is_free(db, theme_id, entry) { @entries_of(entry.author_id).has(entry) }
    })
    and every id: Text { @entries_of(id).all_distinct(entry => entry.answer_id) }
}

pub spec fn Pool.entries_of(self, writer_id: Str) -> [Entry] { @by_writer.get(writer_id) else [] }

// Whether these pairs are a set that the two writers could make now.
pub spec fn is_free_set(
  db: State,
  theme_id: Str,
  pairs: [Pair],
  one_id: Str,
  other_id: Str,
) -> Bool {
  pairing.make_a_set(pairs, one_id, other_id) and every pair in pairs {
    is_free(db, theme_id, pair.first) and is_free(db, theme_id, pair.second)
  }
}

pub spec fn have_a_set(db: State, theme_id: Str, one_id: Str, other_id: Str) -> Bool {
  any pairs: List<Pair> { is_free_set(db, theme_id, pairs, one_id, other_id) }
}

// Answers with the same fingerprint have the same length, as they do unless SHA-256 collides.
pub spec fn has_no_collision(db: State) -> Bool {
  every one_id: Text {
    every other_id: Text {
      if db.answers.row(one_id) is some(one) and db.answers.row(other_id) is some(other) {
        one.fingerprint != other.fingerprint or one.length == other.length
      }
    }
  }
}

// Whether the entry is an answer to this theme that may go in a new set.
pub spec fn is_free(db: State, theme_id: Str, entry: Entry) -> Bool {
  sound.is_real(db, theme_id, entry)
    and db.answers.row(entry.answer_id)?.is_removed == false
    and db.departures.row(entry.author_id) is none
    and not sound.is_taken(db, entry.answer_id)
}
