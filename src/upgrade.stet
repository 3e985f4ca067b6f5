// Fills in what earlier releases didn't save. It runs at each start, before any request, and writes
// nothing if nothing is missing. So a start that's cut short is finished by the next.
import server/rules { no_caller }
import ./addresses
import ./bylines
import ./set_rows { AnswerSet }
import ./state { database }

// The store limits how much one change can write.
const rows_per_change = 500

pub fn save_addresses() {
  saved = database.state()
  missing = saved.names.all().keys().filter(id => not saved.addresses.has(id))
  for ids in missing.chunks(rows_per_change) {
    database.change(no_caller(), (db, tx) => {
      for id in ids { addresses.save(edit db, tx.members, id) }
    })
  }
}

pub fn save_signed_names() {
  saved = database.state()
  missing =
    saved.sets.all().keys().filter(id => saved.sets.get(id) is some(set) and lacks_names(set))
  for ids in missing.chunks(rows_per_change) {
    database.change(no_caller(), (db, _) => {
      spec original = db.sets
      for id in ids {
        invariant every other: Text {
          identical(db.sets.row(other), original.row(other))
            or (original.row(other) is some(was)
              and lacks_names(was)
              and identical(db.sets.row(other), some(bylines.fixed(db, was))))
        }

        if db.sets.get(id) is some(set) and lacks_names(set) {
          db.sets.put(id, bylines.fixed(db, set))
        }
      }
    })
  }
}

// A set keeps its first signer when it goes to the editor, or is broken up.
fn lacks_names(set: AnswerSet) -> Bool {
  set.first_signer_id is not none and set.signed_names is none
}
