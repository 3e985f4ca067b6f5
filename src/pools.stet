// The answers to a theme that are free to be paired.
import ./pairing { Entry }
import ./sound
import ./state { State }

pub type Pool { by_writer: Map<Text, List<Entry>> }

pub fn Pool.new(db: State, theme_id: Str) -> Pool {
  // It has each of the theme's free answers under its author, and nothing else.
  claim every writer_id: Text {
    every entry in result.answers_by(writer_id) {
      entry.author_id == writer_id and is_free(db, theme_id, entry)
    }
  }

  claim every entry: Entry {
    if is_free(db, theme_id, entry) { result.answers_by(entry.author_id).has(entry) }
  }

  claim every writer_id: Text {
    result.answers_by(writer_id).all_distinct(entry => entry.answer_id)
  }

  var by_writer = Map<Text, List<Entry>>()
  for row in db.answers.all_with_key(it => it.theme, theme_id) {
    invariant every writer_id, entries in by_writer {
      entries.all_distinct(entry => entry.answer_id) and every entry in entries {
        entry.author_id == writer_id
          and is_free(db, theme_id, entry)
          and not _rest.rows_left().has(entry.answer_id)
      }
    }

    invariant every entry: Entry {
      if is_free(db, theme_id, entry) {
        _rest.rows_left().has(entry.answer_id)
          or (by_writer.get(entry.author_id) is some(entries) and entries.has(entry))
      }
    }

    answer = row.value()
    if db.is_taken(row.key()) or db.departures.has(answer.author_id) { continue }
    by_writer.get_or_insert(answer.author_id, []).push(answer.entry(row.key()))
  }

  Pool { by_writer }
}

pub fn Pool.answers_by(self, writer_id: Str) -> List<Entry> { @by_writer.get(writer_id) else [] }

pub fn Pool.writers_besides(self, writer_id: Str) -> List<Text> {
  @by_writer.keys().filter(id => id != writer_id)
}

// Gives none if the two writers don't have enough for a set.
pub fn Pool.best_set(self, my_id: Str, their_id: Str) -> List<pairing.Pair>? {
  pairs = pairing.best_pairs(@answers_by(my_id), @answers_by(their_id))
  if pairing.is_set(pairs, my_id, their_id) { pairs } else { none }
}

pub fn Pool.match_count(self, my_id: Str) -> Int {
  @writers_besides(my_id).count(their_id => @best_set(my_id, their_id) is not none)
}

// Whether the entry is an answer to this theme that may go in a new set.
pub spec fn is_free(db: State, theme_id: Str, entry: Entry) -> Bool {
  sound.is_real(db, theme_id, entry)
    and db.answers.row(entry.answer_id)?.is_removed == false
    and db.departures.row(entry.author_id) is none
    and not sound.is_taken(db, entry.answer_id)
}
