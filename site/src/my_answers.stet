// A writer's own answers to a theme, and the forms that add and edit them.
import editing { Draft }
import icons { Icon }
import widgets/dialog
import ../../share/letters
import ../../src/answers { OwnAnswer, Words }
import ../../src/themes { Theme }
import ./layout { Field }
import ./squares { Caption, Squares }

pub view MyAnswers(theme: Theme, answers: List<OwnAnswer>) {
  <section class="stack my-answers">
    <hgroup>
      <h2>"Your answers"</h2>
      <p>"Other writers see only how long they are."</p>
    </hgroup>
    if theme.is_open { <NewAnswerForm theme_id={theme.id}/> }
    if answers.is_empty() and not theme.is_open {
      <p class="empty">"You didn't answer this theme."</p>
    }
    <ul class="list" tabindex="-1">
      for answer in answers { <AnswerRow answer={answer} may_edit={theme.is_open}/> }
    </ul>
  </section>
}

view NewAnswerForm(theme_id: Text) {
  var draft = Draft<Words>.blank()

  <form
    class="card"
    edits={edit @draft}
    key={theme_id}
    on.submit={
      await Server.answers.add(theme_id, form)
      form.reset()
      Window.focus("new-answer")
    }
  >
    <WordsFields words={edit @draft} id="new-answer"/>
    <button class="primary">"Add answer"</button>
  </form>
}

pub view WordsFields(edit words: Draft<Words>, id: HtmlName) {
  <Field label="Answer" id={id} value={edit @words.text} autocomplete="off" required/>
  <LetterCount text={@words.text.text()}/>
  <Field label="Clue (optional)" value={edit @words.clue} autocomplete="off"/>
}

view LetterCount(text: Str) {
  live length = letters.letters_in(text).size

  <div class="letter-count">
    if letters.problem_with_characters(text) is some(problem) {
      <output class="danger problem">{problem}</output>
    } else if @length == 0 {
      <small class="muted">"Spaces and punctuation don't count."</small>
    } else {
      <Squares length={min(@length, letters.longest)} text={text}/>
      <output class.danger={@length > letters.longest}>
        {@length.with_noun("letter", "letters")}
      </output>
    }
  </div>
}

view AnswerRow(answer: OwnAnswer, may_edit: Bool) {
  <li class="answer">
    <b class="length">"{answer.length}"</b>
    <div class="entry">
      <Squares length={answer.length} text={answer.words.text}/>
      <Caption words={answer.words}/>
    </div>
    if answer.set_id is some(id) {
      <a class="badge success" href="/sets/{id}">"In a set"</a>
    } else {
      <AnswerButtons answer={answer} may_edit={may_edit}/>
    }
  </li>
}

view AnswerButtons(answer: OwnAnswer, may_edit: Bool) {
  live text = answer.words.text
  var is_editing = false

  <span class="row-buttons">
    if may_edit {
      <button
        class="ghost icon"
        aria-label="Edit {@text}"
        data-tip="Edit"
        on.click={@is_editing = true}
      >
        <Icon name={icons.pencil}/>
      </button>
    }
    <button
      class="ghost icon"
      aria-label="Remove {@text}"
      data-tip="Remove"
      on.click={await remove(answer)}
    >
      <Icon name={icons.trash_2}/>
    </button>
  </span>
  if @is_editing {
    <AnswerEditor answer={answer} on.close={@is_editing = false}/>
  }
}

const lapse_warning = "Changing this answer ends the open invitation that it's in."

fn remove(answer: OwnAnswer) {
  (question, detail) =
    ("Remove “{answer.words.text}”?", if answer.is_offered { lapse_warning } else { "" })
  if await dialog.confirm(question, detail: detail, accept: "Remove", is_destructive: true) {
    await Server.answers.remove(answer.id)
  }
}

view AnswerEditor(answer: OwnAnswer, on.close) {
  // allow(unchecked-edit): an edit makes a new answer, so a late save finds this one removed.
  var draft = Draft.of(answer.words)

  <dialog.Dialog aria-label="Edit your answer" on.close={on.close()}>
    <h2>"Edit your answer"</h2>
    <form
      edits={edit @draft}
      key={answer.id}
      on.submit={
        await Server.answers.replace(answer.id, form)
        on.close()
      }
    >
      <WordsFields words={edit @draft} id="edited-answer"/>
      if answer.is_offered { <p class="alert warning">{lapse_warning}</p> }
      <footer>
        <button type="button" on.click={on.close()}>"Cancel"</button>
        <button class="primary">"Save"</button>
      </footer>
    </form>
  </dialog.Dialog>
}
