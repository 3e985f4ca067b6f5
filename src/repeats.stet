// Finds the answers in a set that have already been accepted in another.
import server/backend { User }
import ../share/names { ScreenText }
import ./access
import ./bylines
import ./fingerprints { Fingerprint }
import ./pairing { Entry }
import ./roles { Role }
import ./set_rows { AnswerSet }
import ./sound
import ./state { State }

// An accepted set, as a mark names it.
pub data Source { id: Text, writers: ScreenText }
pub data Repeat { answer_id: Text, source: Source }

// A theme's accepted answers that one user may know of, each with the first set to have it.
pub type Catalog { sources: Map<Fingerprint, Source> }

pub fn Catalog.new(db: State, user: User, theme_id: Str) -> Catalog {
  claim result.is_for(db, user, theme_id)

  var sources = Map<Fingerprint, Source>()
  accepted = access.accepted_sets(db, user, theme_id)
  for at, (id, set) in accepted {
    invariant every letters: Fingerprint {
      if sources.get(letters) is some(source) { is_source(db, user, theme_id, source.id, letters) }
    }

    invariant every row in accepted[..at] {
      every letters: Fingerprint {
        if has_letters(row.1, letters) { sources.has(letters) }
      }
    }

    add_new(edit sources, set, Source { id, writers: bylines.of(db, set).for_screen() })
  }

  Catalog { sources }
}

// Gives this source to each of the set's answers that doesn't have one yet.
fn add_new(edit sources: Map<Fingerprint, Source>, set: AnswerSet, source: Source) {
  claim every letters: Fingerprint {
    sources.get(letters)
      == if (old sources).has(letters) or not has_letters(set, letters) {
        (old sources).get(letters)
      } else {
        some(source)
      }
  }

  entries = set.entries()
  for at, entry in entries {
    invariant every letters: Fingerprint {
      sources.get(letters)
        == if (old sources).has(letters) or not entries[..at].any(it => it.fingerprint == letters) {
          (old sources).get(letters)
        } else {
          some(source)
        }
    }

    if not sources.has(entry.fingerprint) { sources[entry.fingerprint] = source }
  }
}

pub fn Catalog.repeats_in(self, user: User, set: AnswerSet) -> List<Repeat> {
  claim every mark in result {
    any entry: Entry {
      access.is_readable(user, set, entry)
        and entry.answer_id == mark.answer_id
        and @sources.get(entry.fingerprint) == mark.source
    }
  }

  claim every entry: Entry {
    if access.is_readable(user, set, entry) and @sources.has(entry.fingerprint) {
      any mark in result { mark.answer_id == entry.answer_id }
    }
  }

  access.readable_entries(user, set).filter_map(entry => Repeat {
    answer_id: entry.answer_id,
    source: try @sources.get(entry.fingerprint),
  })
}

// The answers to mark on a set's page. `set` is the version that the user sees.
pub fn in_set(db: State, user: User, set: AnswerSet) -> List<Repeat> {
  claim are_marks_of(db, user, set, result)

  // An editor finds one in a waiting set exactly when it can't be accepted.
  claim every id: Text {
    if user.role >= Role.editor.rank()
        and set.stage is :submitted
        and identical(db.sets.row(id), some(set)) {
      (result.size > 0) == sound.repeats_an_accepted_answer(db, id, set)
    }
  }

  if set.stage.is_final { return [] }
  marks = Catalog(db, user, set.theme_id).repeats_in(user, set)
  prove if marks.size > 0 {
    db.sets.row(marks[0].source.id) is some(other)
      and access.is_accepted_for(other, user, set.theme_id)
      and sound.share_an_answer(set, other)
  }

  marks
}

// ## What the claims mean

// Whether that set has these letters, is accepted on this theme, and is the user's to open.
spec fn is_source(db: State, user: User, theme_id: Str, id: Str, letters: Fingerprint) -> Bool {
  db.sets.row(id) is some(other)
    and access.is_accepted_for(other, user, theme_id)
    and has_letters(other, letters)
}

spec fn has_letters(set: AnswerSet, letters: Fingerprint) -> Bool {
  any pair in set.pairs {
    pair.first.fingerprint == letters or pair.second.fingerprint == letters
  }
}

spec fn Catalog.is_for(self, db: State, user: User, theme_id: Str) -> Bool {
  (every letters: Fingerprint {
    if @sources.get(letters) is some(source) { is_source(db, user, theme_id, source.id, letters) }
  })
    and every letters: Fingerprint {
      every id: Text {
        if is_source(db, user, theme_id, id, letters) { @sources.has(letters) }
      }
    }
}

// Whether these are just the marks that this user should see on the set.
pub spec fn are_marks_of(db: State, user: User, set: AnswerSet, marks: [Repeat]) -> Bool {
  if set.stage is :invited | :drafting | :submitted {
    are_true(db, user, set, marks) and miss_none(db, user, set, marks)
  } else {
    marks.is_empty()
  }
}

// Whether each is on an answer that the user can read, and names a source of it.
spec fn are_true(db: State, user: User, set: AnswerSet, marks: [Repeat]) -> Bool {
  every mark in marks {
    any entry: Entry {
      access.is_readable(user, set, entry)
        and entry.answer_id == mark.answer_id
        and is_source(db, user, set.theme_id, mark.source.id, entry.fingerprint)
    }
  }
}

// Whether each answer that the user can read has a mark, if it has a source.
spec fn miss_none(db: State, user: User, set: AnswerSet, marks: [Repeat]) -> Bool {
  every entry: Entry {
    every id: Text {
      if access.is_readable(user, set, entry)
          and is_source(db, user, set.theme_id, id, entry.fingerprint) {
        any mark in marks { mark.answer_id == entry.answer_id }
      }
    }
  }
}
