// The buttons with which an editor accepts a set or passes on it.
import calls
import widgets/dialog
import ../../src/desk { Decision }
import ../../src/sets { Terms }

table question(decision: Decision) -> Str {
  :accept => "Accept this set?"
  :pass   => "Pass on this set?"
}

table consequence(decision: Decision) -> Str {
  :accept => "Its answers stay in it for good. This can't be undone."
  :pass   => "Its answers go back to their writers, who can use them in another set."
}

pub view DecisionButtons(terms: Terms) {
  var asking: Decision? = none

  <button class="primary" on.click={@asking = :accept}>"Accept set"</button>
  <button on.click={@asking = :pass}>"Pass"</button>
  if @asking is some(decision) {
    <DecisionDialog terms={terms} decision={decision} on.close={@asking = none}/>
  }
}

view DecisionDialog(terms: Terms, decision: Decision, on.close) {
  live deciding = calls.deciding_on(terms)

  <dialog.Dialog aria-label={question(decision)} on.close={on.close()}>
    <h2>{question(decision)}</h2>
    <form key={terms.id} on.submit={await Server.desk.decide(@deciding.seen, decision, form)}>
      <p>{consequence(decision)}</p>
      <div>
        <label>"Note to the writers (optional)" <textarea name="note" rows="3"></textarea></label>
      </div>
      <footer>
        <button type="button" on.click={on.close()}>"Cancel"</button>
        <button class="primary">
          if decision is :accept { "Accept it" } else { "Pass on it" }
        </button>
      </footer>
    </form>
  </dialog.Dialog>
}
