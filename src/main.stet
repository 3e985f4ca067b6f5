// Starts the server, which embeds the built page. Its settings are HOST, PORT, HOSTS, DATA,
// STET_BEHIND_PROXY, ADMIN_EMAIL, ADMIN_PASSWORD and those in mail_settings.stet.

import cores
import settings
import system
import server/backend
import server/built_page
import server/compression
import server/config
import server/earlier_pages
import server/http
import server/private_rows
import server/saved_state
import ./access
import ./account
import ./answer_rows { AnswerIndexes }
import ./answers
import ./bylines
import ./fingerprints { Fingerprint }
import ./messages
import ./partners
import ./people
import ./privacy
import ./revisions
import ./routes
import ./sets
import ./state { database }
import ./upgrade

// Only these can look inside a private row. Each function in access.stet claims whom it reads for.
claim never uses private_rows.read_as except [
  access.messages,
  access.own_wording,
  access.shared_wording,
  state.State.invariants,
]

// An index could look inside one too, and any query can search an index.
claim never uses private_rows.Private.read_for_index

// Only these ask the functions in access.stet. privacy.stet has a proof for each query here that
// shows an answer, so add one there before you add to these lists.
claim never uses access.own_wording except [
  answers.mine,
  answers.replace,
  partners.offer,
  revisions.set_clue,
  sets.one,
]

claim never uses access.shared_wording except [sets.one]
claim never uses access.messages except [messages.list]

// Only saving an answer makes or reads a fingerprint. So whatever else is sent, such as a match, a
// hint, an offer or a refusal, can depend on nothing in one but which others it equals.
claim never uses Fingerprint.of except [
  answers.save_new,
  revisions.set_clue,
  state.State.invariants,
]

claim never uses Fingerprint.index_key except [answers.save_new, AnswerIndexes.add_keys]

// Whatever names a set's writers has to ask bylines.stet, which knows whether it has been signed.
claim never uses account.name_of except [
  bylines.names,
  partners.offer,
  partners.prospects,
  people.list,
]

fn main() {
  system.private_file_modes()  // so that this machine's other users can't read what it saves
  host = settings.host("HOST") else "127.0.0.1"
  port = settings.port("PORT") else 8080
  routes.config().validate(host)  // so that a bad setting stops it before it upgrades the data
  var page = built_page.load()
  with saved_state.Store = database.open(state.store_options) {
    // After a deploy, a returning visitor then downloads only what has changed in the scripts.
    earlier_pages.remember(edit page, database.upload_folder().path)
    people.add_first_admin()
    upgrade.save_addresses()
    upgrade.save_signed_names()

    // Up to four cores serve requests. They share what's provided above, and each has its own
    // copy of anything that's created inside this call (stet doc SERVICE.cores).
    cores.each(config.core_count(port), _ => {
      http.serve(
        host,
        port,
        routes.config(),
        routes.identify,
        backend.error_response,
        store: database.upkeep(),
        router => {
          routes.add(edit router)

          router.public_page("GET /*", page)
          router.health("/healthz", () => true)
        },
        order: compression.Gzipped(),
      )
    })
  }
}
