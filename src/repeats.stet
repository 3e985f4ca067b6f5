// Finds the answers in a set that have already been accepted in another.
import server/backend { User }
import ./access
import ./bylines
import ./fingerprints { Fingerprint }
import ./set_rows { AnswerSet }
import ./state { State }

// An accepted set, as a mark names it.
pub data Source { id: Text, writers: Text }
pub data Repeat { answer_id: Text, source: Source }

// A theme's accepted answers that one user may know of, each with the first set to have it.
pub type Catalog { sources: Map<Fingerprint, Source> }

pub fn Catalog.new(db: State, user: User, theme_id: Str) -> Catalog {
  var sources = Map<Fingerprint, Source>()
  for (id, set) in access.accepted_sets(db, user, theme_id) {
    source = Source { id, writers: bylines.text(db, set) }
    for entry in set.entries() {
      if not sources.has(entry.fingerprint) { sources[entry.fingerprint] = source }
    }
  }

  Catalog { sources }
}

pub fn Catalog.repeats_in(self, user: User, set: AnswerSet) -> List<Repeat> {
  access.readable_entries(user, set).filter_map(entry => Repeat {
    answer_id: entry.answer_id,
    source: try @sources.get(entry.fingerprint),
  })
}

// The answers to mark on a set's page. `set` is the version that the user sees.
pub fn in_set(db: State, user: User, set: AnswerSet) -> List<Repeat> {
  if set.stage.is_final { return [] }
  Catalog(db, user, set.theme_id).repeats_in(user, set)
}
