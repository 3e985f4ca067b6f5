// Fills in what earlier releases didn't save. It runs at each start, before any request, and writes
// nothing if nothing is missing. So a start that's cut short is finished by the next.
import server/rules { no_caller }
import ./addresses
import ./state { database }

// The store limits how much one change can write.
const rows_per_change = 500

pub fn save_addresses() {
  missing = database.state().names.all().keys().filter(id => not database.state().addresses.has(id))
  for ids in missing.chunks(rows_per_change) {
    database.change(no_caller(), (db, tx) => {
      for id in ids { addresses.update(edit db, tx.members, id) }
    })
  }
}
