// Where a writer chooses the answers that an invitation will hold.
import router
import ../../share/names { on_screen }
import ../../src/invitations
import ../../src/partners { Offer }
import ../../src/sets { ShownAnswer }
import ../../src/themes
import ./layout { Address, BackLink, Shell }
import ./squares { Legend, SetEntry }

view InviteScreen(id: Text, partner_id: Text) at "/themes/{id}/invite/{partner_id}" in Shell {
  live theme = await Server.themes.one(id)
  live offer = await Server.partners.offer(id, partner_id)
  live partner = on_screen(@offer.partner_name)

  <title>"Invite {@partner}"</title>
  <div class="stack headline">
    <BackLink href="/themes/{id}">{@theme.details.title}</BackLink>
    <h1>"Invite {@partner}"</h1>
    if @offer.partner_address is some(address) { <Address address={address}/> }
    <p class="muted">
      "Choose the answers for your set. If {@partner} accepts, you can both read these, and no others."
    </p>
  </div>
  if @offer.answers.is_empty() {
    <p class="empty">"Your unused answers and theirs no longer make two pairs."</p>
  } else {
    <InviteForm theme_id={id} partner_id={partner_id} offer={@offer}/>
  }
}

view InviteForm(theme_id: Text, partner_id: Text, offer: Offer) {
  var ticked = Set.of(offer.suggested)

  // An answer that's used elsewhere while this form is open drops out of it.
  live chosen = offer.answers.filter(answer => @ticked.has(answer.id))
  live problem = problem_with(@chosen)

  <form
    class="card invite"
    on.submit={
      answer_ids = @chosen.map(answer => answer.id)
      set_id = await Server.invitations.invite(theme_id, partner_id, answer_ids)
      router.replace("/sets/{set_id}")
    }
  >
    <Legend yellow="Yours" blue="{on_screen(offer.partner_name)}'s"/>
    for length in Set.of(offer.answers.map(answer => answer.length)) {
      <fieldset class="choices">
        <legend class="kicker">"{length} letters"</legend>
        for answer in offer.answers if answer.length == length {
          <label class="choice">
            <input
              type="checkbox"
              checked={@ticked.has(answer.id)}
              on.change={
                if checked {
                  _ = @ticked.add(answer.id)
                } else {
                  _ = @ticked.swap_remove(answer.id)
                }
              }
            />
            <SetEntry answer={answer}/>
          </label>
        }
      </fieldset>
    }
    <footer>
      <p role="status" class.danger={@problem is not none}>
        {@problem else "That makes {@chosen.size / 2} pairs."}
      </p>
      <button class="primary" disabled={@problem is not none}>"Send invitation"</button>
    </footer>
  </form>
}

// Only the server can tell whether two answers are identical, so it has the last word.
fn problem_with(chosen: [ShownAnswer]) -> Text? {
  for answer in chosen {
    if chosen.count(other => other.length == answer.length) % 2 == 1 {
      return "An answer of {answer.length} letters has no pair."
    }
  }

  if chosen.size < 4 { return "Choose at least two pairs." }
  yours = chosen.count(answer => answer.is_yellow)
  if yours == 0 or yours == chosen.size { "Choose an answer from each of you." } else { none }
}
