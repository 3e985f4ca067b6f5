// The mail that tells someone about a set, since nobody watches the site all day. It never has an
// answer or an editor's note in it, only a link.
import error
import json { Json }
import smtp
import server/backend { Tx }
import server/jobs
import server/mail
import ../share/lines
import ../share/names { plain }
import ./addresses
import ./bylines
import ./mail_settings { Mailer }
import ./roles { Role }
import ./set_rows { AnswerSet }
import ./state { State, database }

pub table News | subject: Str {
  invited      | "You're invited to make a puzzle"
  agreed       | "Your invitation was accepted"
  signed       | "Your partner has signed"
  left         | "Your partner has left your set"
  submitted    | "A set is waiting on the desk"
  decided      | "The editor has decided on your set"
  sent_back    | "The editor has sent your set back"
}

pub News is Json

data SetMail { recipient_id: Text, set_id: Text, news: News }
SetMail is Json { is_saved = true }

data Outbox {}

Outbox is jobs.Queue {
  name = "notices"  // Mail that's waiting is saved under this, so it can't be changed.
  Value = SetMail
}

// The mail is only sent if this change is saved.
pub fn tell(edit tx: Tx, recipient_id: Str, set_id: Str, news: News) {
  Outbox {}.add(edit tx, recipient_id, SetMail { recipient_id, set_id, news })
}

// Leaves out an editor who wrote half of the set, and so can't decide on it.
pub fn tell_editors(edit tx: Tx, set_id: Str, set: AnswerSet) {
  editors = tx.members.list().items.filter(member => member.role >= Role.editor.rank())
  for editor in editors {
    if not set.has_writer(editor.id) { tell(edit tx, editor.id, set_id, :submitted) }
  }
}

// Sends the mail until the server stops. `account_mail.send_links` logs what's wrong with the
// settings.
pub fn send_all() {
  (mailer, site_url) = (mail_settings.mailer(), mail_settings.site_url()) catch _ { return }
  Outbox {}.run_calls(database, :one_peer, job => send(mailer, site_url, job.value))
}

// If this fails, it's called again later.
fn send(mailer: Mailer, site_url: Href, queued: SetMail) {
  member = database.members().get(queued.recipient_id) else return
  if member.disabled or member.invited { return }
  address =
    smtp.Address.parse_international(member.name) else fail jobs.give_up(error.other("bad address"))
  message = smtp.Mail {
    sender: smtp.Mailbox { name: "Theme Answer Partners", address: mailer.sender },
    to: [smtp.Mailbox { name: "", address }],
    subject: queued.news.subject,
    text: "{queued.news.subject}.\n\n{lines.text_of(details(database.state(), site_url, queued))}\n",
  }

  with mail.Transport = mailer.relay { jobs.require_sent(mail.try_send("", message)) }
}

// Gives the lines that follow the subject.
fn details(db: State, site_url: Href, queued: SetMail) -> List<Text> {
  // An editor isn't told whose set it is, since its writers may have taken it back by now.
  if queued.news is :submitted {
    desk: Href = "{site_url}/desk"
    return ["{desk}"]
  }

  set = db.sets.get(queued.set_id) else panic("a set is never removed")
  theme = db.themes.get(set.theme_id) else panic("a theme is never removed")
  link: Href = "{site_url}/sets/{queued.set_id}"
  summary: List<Text> = [bylines.of(db, set).credit(theme.title, plain), "{link}"]
  if queued.news is not (:invited | :agreed) { return summary }

  // The address comes first, since a name can be made to look like one.
  partner_id = set.partner_of(queued.recipient_id)
  name = plain(bylines.name_of(db, set, partner_id))
  ["From {addresses.of(db, partner_id)} ({name})"] + summary
}
