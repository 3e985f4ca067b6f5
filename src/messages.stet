// What a set's two writers say to each other. Nobody else reads it, not even an editor.
import calls
import server/backend { Tx, User }
import server/private_rows { Private }
import ../share/names { RawName }
import ./access
import ./bylines
import ./set_rows { Message, MessageText }
import ./state { State }

const most_per_set = 500

// Messages are kept for good, and anyone can start many conversations. This keeps what one writer
// adds to about 2 MB a day.
const most_per_day = 500

pub data ShownMessage { author: RawName, is_mine: Bool, text: Text, sent_at: Moment }

// Gives the oldest first.
export query list(user: User, db: State, set_id: Text) -> List<ShownMessage> {
  claim if succeeds and not result.is_empty() {
    db.sets.row(set_id) is some(set) and (user.id == set.inviter_id or user.id == set.invitee_id)
  }

  claim if succeeds {
    every shown in result { access.was_said_in(db, set_id, shown.text) }
  }

  saved = db.sets.get(set_id) else return []
  access.messages(db, user, set_id).map(message => ShownMessage {
    author: bylines.name_of(db, saved, message.author_id),
    is_mine: message.author_id == user.id,
    text: message.text,
    sent_at: message.sent_at,
  })
}

export mutation send(user: User, edit db: State, edit tx: Tx, set_id: Text, text: MessageText) {
  forget_sent_by(edit db, user.id, tx.now - 24h)
  if db.recent_messages.count_under(user.id) >= most_per_day {
    fail calls.invalid("You can send {most_per_day} messages in a day. Try again tomorrow.")
  }

  _ = access.set_to_move(db, user, set_id, :talk)
  if db.messages.count_under(set_id) >= most_per_set {
    fail calls.invalid("This conversation is full, at {most_per_set} messages.")
  }

  id = tx.new_id()
  db.messages.insert((set_id, id), Private(set_id, Message {
    author_id: user.id,
    text,
    sent_at: tx.now,
  }))

  db.recent_messages.insert((user.id, id), tx.now)
}

// Stops counting the messages that a writer had sent by then.
fn forget_sent_by(edit db: State, writer_id: Str, cutoff: Moment) {
  for ((_, id), sent_at) in db.recent_messages.all().under(writer_id).to_list() {
    if sent_at <= cutoff { db.recent_messages.remove((writer_id, id)) }
  }
}
