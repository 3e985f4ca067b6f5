// The form with which an editor posts a theme.
import editing { Draft }
import router
import ../../src/themes { Details }
import ./layout { Field, Shell }

view NewThemeScreen() at "/new-theme" in Shell {
  var draft = Draft<Details>.blank()

  <title>"Post a theme"</title>
  <h1>"Post a theme"</h1>
  <form
    class="card form-card"
    edits={edit @draft}
    key={1}
    on.submit={
      _ = await Server.themes.post(form)
      router.push("/")
    }
  >
    <ThemeFields theme={edit @draft}/>
    <footer>
      <button class="primary">"Post theme"</button>
      <button type="button" on.click={router.push("/")}>"Cancel"</button>
    </footer>
  </form>
}

view ThemeFields(edit theme: Draft<Details>) {
  <Field label="Title" value={edit @theme.title} placeholder="Just Desserts" required/>
  <div>
    <label>
      "What fits"
      <textarea
        value={edit @theme.brief}
        rows="4"
        placeholder="Everyday phrases with a dessert in them, such as TOUGH COOKIE."
        required
      ></textarea>
    </label>
  </div>
  <Field label="Deadline" type="datetime-local" value={edit @theme.deadline} required/>
}
