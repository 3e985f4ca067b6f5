// The buttons with which an editor accepts a set, sends it back or passes on it.
import calls { Seen }
import widgets/dialog
import ../../src/desk
import ../../src/sets { Terms }

table Choice | question: Str         | confirm: Str {
  accept     | "Accept this set?"    | "Accept it"
  send_back  | "Send this set back?" | "Send it back"
  pass       | "Pass on this set?"   | "Pass on it"
}

table consequence(choice: Choice) -> Str {
  :accept    => "Its answers stay in it for good. This can't be undone."
  :send_back => "Its writers can revise it, and it returns when both have signed it again."
  :pass      => "Its answers go back to their writers, who can use them in another set."
}

pub view DecisionButtons(terms: Terms, disabled_notices: List<Text>) {
  // This isn't in the dialog, so that it notices a set that returned before that was opened.
  live deciding = calls.deciding_on(terms)
  var asking: Choice? = none

  <button class="primary" on.click={@asking = :accept}>"Accept set"</button>
  if disabled_notices.is_empty() {
    <button on.click={@asking = :send_back}>"Send back"</button>
  }
  <button on.click={@asking = :pass}>"Pass"</button>
  if @asking is some(choice) {
    <DecisionDialog
      seen={@deciding.seen}
      choice={choice}
      disabled_notices={if choice is :send_back { disabled_notices } else { [] }}
      on.close={@asking = none}
    />
  }
}

// If a writer is disabled meanwhile, it stays open so that the note isn't lost, but can't be sent.
view DecisionDialog(seen: Seen<Terms>, choice: Choice, disabled_notices: List<Text>, on.close) {
  <dialog.Dialog aria-label={choice.question} on.close={on.close()}>
    <h2>{choice.question}</h2>
    <form
      key={seen.value.id}
      on.submit={match choice {
        :accept => await Server.desk.decide(seen, :accept, form)
        :send_back => await Server.desk.send_back(seen, form)
        :pass => await Server.desk.decide(seen, :pass, form)
      }}
    >
      <p>{consequence(choice)}</p>
      <div>
        <label>
          if choice is :send_back {
            "Note to the writers"
          } else {
            "Note to the writers (optional)"
          }
          <textarea name="note" rows="3"></textarea>
        </label>
      </div>
      for at, notice in disabled_notices key at { <p class="alert warning">{notice}</p> }
      <footer>
        <button type="button" on.click={on.close()}>"Cancel"</button>
        <button class="primary" disabled={not disabled_notices.is_empty()}>{choice.confirm}</button>
      </footer>
    </form>
  </dialog.Dialog>
}
