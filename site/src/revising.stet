// The buttons and forms with which a writer changes one of their own answers in a draft.
import editing { Draft }
import widgets/dialog
import ../../share/names { on_screen }
import ../../src/answer_rows { Clue }
import ../../src/answers { Words }
import ../../src/revisions
import ../../src/sets { ShownAnswer, ShownSet }
import ../../src/themes
import ./layout { Field }
import ./my_answers { WordsFields }
import ./squares { Caption }

pub view ReviseButtons(set: ShownSet, answer: ShownAnswer) {
  live text = answer.words?.text else ""
  live clue_label = if (answer.words?.clue else "").is_blank() {
    "Add a clue"
  } else {
    "Change the clue"
  }

  var is_cluing = false
  var is_swapping = false

  <div class="row revise">
    <button class="link" aria-label="{@clue_label} for {@text}" on.click={@is_cluing = true}>
      {@clue_label}
    </button>
    <button class="link" aria-label="Swap {@text}" on.click={@is_swapping = true}>"Swap"</button>
  </div>
  if @is_cluing {
    <ClueDialog set_id={set.terms.id} answer={answer} on.close={@is_cluing = false}/>
  }
  if @is_swapping {
    <SwapDialog set={set} answer={answer} on.close={@is_swapping = false}/>
  }
}

view ClueDialog(set_id: Text, answer: ShownAnswer, on.close) {
  // allow(unchecked-edit): a new clue gives the answer a new id, so a late save finds this one gone.
  var draft = Draft<Clue>.of(answer.words?.clue else "")

  <dialog.Dialog aria-label="Your clue" on.close={on.close()}>
    <h2>"Your clue for “{answer.words?.text else ""}”"</h2>
    <form
      edits={edit @draft}
      key={answer.id}
      on.submit={
        await Server.revisions.set_clue(set_id, answer.id, form)
        on.close()
      }
    >
      <Field label="Clue" value={edit @draft} autocomplete="off"/>
      <p class="muted">"If you change it, any signature comes off."</p>
      <footer>
        <button type="button" on.click={on.close()}>"Cancel"</button>
        <button class="primary">"Save"</button>
      </footer>
    </form>
  </dialog.Dialog>
}

view SwapDialog(set: ShownSet, answer: ShownAnswer, on.close) {
  live theme = Server.themes.one(set.theme_id)

  <dialog.Dialog class="swap" aria-label="Swap your answer" on.close={on.close()}>
    <h2>"Swap “{answer.words?.text else ""}”"</h2>
    <p>
      "{on_screen(set.blue.name)} will read the answer that you swap in, and its clue. Any signature comes off."
    </p>
    <FreeAnswers set={set} answer={answer}/>
    if set.is_sent_back or @theme?.is_open == true {
      <TypedAnswer set_id={set.terms.id} answer={answer} on.close={on.close()}/>
    } else {
      if @theme is not none {
        <p class="muted">"This theme's deadline has passed, so it takes no new answers."</p>
      }
      <footer><button type="button" on.click={on.close()}>"Cancel"</button></footer>
    }
  </dialog.Dialog>
}

// A swap takes the answer out of the set, and its dialog goes with it.
view FreeAnswers(set: ShownSet, answer: ShownAnswer) {
  live answers = Server.answers.mine(set.theme_id)

  if @answers is some(all) {
    choices = all.filter(it => it.set_id is none and it.length == answer.length)
    <p class="kicker">"Your free answers"</p>
    if choices.is_empty() {
      <p class="muted">"You have no free answer of {answer.length} letters."</p>
    }
    <ul class="list">
      for choice in choices {
        <li class="answer">
          <div class="entry">
            <Caption words={choice.words}/>
            if choice.is_offered {
              <small class="warning">
                "Swapping this in ends the open invitation that it's in."
              </small>
            }
          </div>
          <button
            class="small"
            aria-label="Swap in {choice.words.text}"
            on.click={await Server.revisions.swap(set.terms.id, answer.id, choice.id)}
          >
            "Swap in"
          </button>
        </li>
      }
    </ul>
  }
}

view TypedAnswer(set_id: Text, answer: ShownAnswer, on.close) {
  var draft = Draft<Words>.blank()

  <form
    edits={edit @draft}
    key={answer.id}
    on.submit={await Server.revisions.swap_typed(set_id, answer.id, form)}
  >
    <p class="kicker">"A new answer of {answer.length} letters"</p>
    <WordsFields words={edit @draft} id="typed-answer"/>
    <footer>
      <button type="button" on.click={on.close()}>"Cancel"</button>
      <button class="primary">"Swap it in"</button>
    </footer>
  </form>
}
