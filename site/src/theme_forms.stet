// The forms with which an editor posts a theme and changes it.
import editing { Draft }
import router
import ../../src/themes { Details }
import ./layout { Field, Shell }

view NewThemeScreen() at "/new-theme" in Shell {
  var draft = Draft<Details>.blank()

  <title>"Post a theme"</title>
  <h1>"Post a theme"</h1>
  <form
    class="card form-card"
    edits={edit @draft}
    key={1}
    on.submit={
      id = await Server.themes.post(form)
      router.push("/themes/{id}")
    }
  >
    <ThemeFields theme={edit @draft}/>
    <footer>
      <button type="button" on.click={router.push("/")}>"Cancel"</button>
      <button class="primary">"Post theme"</button>
    </footer>
  </form>
}

view EditThemeScreen(id: Text) at "/themes/{id}/edit" in Shell {
  live theme = await Server.themes.one(id)
  var draft = Draft.of(@theme.details)

  <title>"Edit the theme"</title>
  <h1>"Edit the theme"</h1>
  <form
    class="card form-card"
    edits={edit @draft}
    key={id}
    on.submit={
      await Server.themes.update(id, form)
      router.push("/themes/{id}")
    }
  >
    <ThemeFields theme={edit @draft}/>
    <p class="muted">"To close the theme early, or to reopen it, move its deadline."</p>
    <footer>
      <button type="button" on.click={router.push("/themes/{id}")}>"Cancel"</button>
      <button class="primary">"Save"</button>
    </footer>
  </form>
}

view ThemeFields(edit theme: Draft<Details>) {
  <Field label="Title" value={edit @theme.title} placeholder="Just Desserts" required/>
  <div>
    <label>
      "What fits"
      <textarea
        value={edit @theme.brief}
        rows="4"
        placeholder="Everyday phrases with a dessert in them, such as TOUGH COOKIE."
        required
      ></textarea>
    </label>
  </div>
  <Field label="Deadline" type="datetime-local" value={edit @theme.deadline} required/>
}
