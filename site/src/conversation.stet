// The messages between a set's two writers.
import widgets/relative_time { RelativeTime }
import ../../share/names { on_screen }
import ../../src/messages { ShownMessage }
import ../../src/sets { ShownSet }

pub view Conversation(set: ShownSet, messages: List<ShownMessage>) {
  if not messages.is_empty() or set.moves.has(:talk) {
    <section class="stack">
      <hgroup>
        <h2>"Between you"</h2>
        <p>"Only you and {on_screen(set.blue.name)} can read this."</p>
      </hgroup>
      <div class="messages" role="log">
        for at, message in messages key at { <MessageRow message={message}/> }
      </div>
      if set.moves.has(:talk) {
        <form
          class="row"
          key={set.terms.id}
          on.submit={
            await Server.messages.send(set.terms.id, form)
            form.reset()
          }
        >
          <div>
            <input
              name="text"
              aria-label="Message"
              placeholder="Write a message"
              autocomplete="off"
              required
            />
          </div>
          <button>"Send"</button>
        </form>
      }
    </section>
  }
}

view MessageRow(message: ShownMessage) {
  <div class="message" class.mine={message.is_mine}>
    <small class="muted">
      <b>{on_screen(message.author)}</b> " · " <RelativeTime at={message.sent_at} is_past={true}/>
    </small>
    <p>{message.text}</p>
  </div>
}
