// What a set's two writers say to each other. Nobody else reads it, not even an editor.
import calls
import server/backend { After, Tx, User }
import server/private_rows { Private }
import server/rate
import ./access
import ./bylines
import ./set_rows { Message, MessageText }
import ./state { State }

const most_per_set = 500

// Messages are kept for good, and anyone can start many conversations. This keeps what one writer
// adds to about 2 MB a day.
const daily_messages = rate.Rate { name: "messages", n: 500, per: 24h }

pub data ShownMessage { author: Text, is_mine: Bool, text: Text, sent_at: Moment }

// Gives the oldest first.
export query list(user: User, db: State, set_id: Text) -> List<ShownMessage> {
  claim if succeeds and not result.is_empty() {
    db.sets.row(set_id) is some(set) and (user.id == set.inviter_id or user.id == set.invitee_id)
  }

  claim if succeeds {
    every shown in result { access.was_said_in(db, set_id, shown.text) }
  }

  saved = db.sets.get(set_id) else return []
  access.messages(db, user, set_id).map(message => ShownMessage {
    author: bylines.name_of(db, saved, message.author_id),
    is_mine: message.author_id == user.id,
    text: message.text,
    sent_at: message.sent_at,
  })
}

// Counting needs a port, which a transaction can't use. So Sending's `save` is the transaction.
export mutation send(user: User, set_id: Text, text: MessageText) -> After<Sending, ()> {
  if not rate.spend(daily_messages, user.id, 1) {
    fail calls.invalid("You can send {daily_messages.n} messages in a day. Try again tomorrow.")
  }

  After(Sending { set_id, text })
}

data Sending { set_id: Text, text: MessageText }

Sending is backend.Change {
  fn save(self, user: User, edit db: State, edit tx: Tx) {
    _ = access.set_to_move(db, user, @set_id, :talk)
    if db.messages.count_under(@set_id) >= most_per_set {
      fail calls.invalid("This conversation is full, at {most_per_set} messages.")
    }

    message = Message { author_id: user.id, text: @text, sent_at: tx.now }
    db.messages.insert((@set_id, tx.new_id()), Private(@set_id, message))
  }
}
