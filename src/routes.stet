// The server's routes.
import server/backend
import server/http
import ./account
import ./account_mail
import ./themes
import ./answers
import ./desk
import ./drafts
import ./invitations
import ./messages
import ./my_sets
import ./partners
import ./people
import ./reset
import ./revisions
import ./set_mail
import ./sets
import ./state { database }

pub fn config() -> http.Config {
  http.Config {
    logged_params: ["id"],  // The log shows each mutation's id, so it mustn't be a secret.
  }
}

// A file's add_routes serves its queries and mutations.
pub fn add(edit router: backend.Router) {
  account.add_routes(edit router)
  answers.add_routes(edit router)
  desk.add_routes(edit router)
  drafts.add_routes(edit router)
  invitations.add_routes(edit router)
  messages.add_routes(edit router)
  my_sets.add_routes(edit router)
  partners.add_routes(edit router)
  people.add_routes(edit router)
  reset.add_routes(edit router)
  revisions.add_routes(edit router)
  sets.add_routes(edit router)
  themes.add_routes(edit router)
  backend.add_sign_out(edit router, database)
  router.background(() => account_mail.send_codes(database))
  router.background(() => account_mail.send_links(database))
  router.background(() => set_mail.send_all())
}

// Says who sent each request.
pub fn identify(request: backend.Credentials) -> backend.Identity {
  backend.identify(request, database.members())
}
