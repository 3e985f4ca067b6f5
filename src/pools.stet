// The answers to a theme that are free to be paired.
import ./pairing { Entry }
import ./state { State }

pub type Pool { by_writer: Map<Text, List<Entry>> }

pub fn Pool.new(db: State, theme_id: Str) -> Pool {
  var by_writer = Map<Text, List<Entry>>()
  for row in db.answers.all_with_key(it => it.theme, theme_id) {
    answer = row.value()
    if db.is_taken(row.key()) or db.departures.has(answer.author_id) { continue }
    by_writer.get_or_insert(answer.author_id, []).push(answer.entry(row.key()))
  }

  Pool { by_writer }
}

pub fn Pool.answers_by(self, writer_id: Str) -> List<Entry> { @by_writer.get(writer_id) else [] }

pub fn Pool.writers_besides(self, writer_id: Str) -> List<Text> {
  @by_writer.keys().filter(id => id != writer_id)
}

// Gives none if the two writers don't have enough for a set.
pub fn Pool.best_set(self, my_id: Str, their_id: Str) -> List<pairing.Pair>? {
  pairs = pairing.best_pairs(@answers_by(my_id), @answers_by(their_id))
  if pairing.is_set(pairs, my_id, their_id) { pairs } else { none }
}

pub fn Pool.match_count(self, my_id: Str) -> Int {
  @writers_besides(my_id).count(their_id => @best_set(my_id, their_id) is not none)
}
