// One theme, where a writer adds answers and finds a partner.
import ../../src/account
import ../../src/answers
import ../../src/partners
import ../../src/themes
import ./layout { Shell }
import ./my_answers { MyAnswers }
import ./prospects { Partners }
import ./themes_screen { Deadline }

view ThemeScreen(id: Text) at "/themes/{id}" in Shell {
  live me = await Server.account.me()
  live theme = await Server.themes.one(id)
  live answers = await Server.answers.mine(id)
  live prospects = await Server.partners.prospects(id)

  <title>{@theme.details.title}</title>
  <header>
    <div class="stack headline">
      <p class="kicker"><Deadline theme={@theme}/></p>
      <h1>{@theme.details.title}</h1>
      <p class="brief standfirst">{@theme.details.brief}</p>
    </div>
    if @me.is_editor { <a class="button" href="/themes/{id}/edit">"Edit theme"</a> }
  </header>
  <div class="workspace">
    <MyAnswers theme={@theme} answers={@answers}/>
    <div class="stack side-column">
      if @theme.is_open {
        <Partners theme_id={id} prospects={@prospects}/>
      } else {
        <p class="empty">
          <span>
            "This theme has closed. You can still finish anything that you've begun, under "
            <a href="/sets">"My sets"</a> "."
          </span>
        </p>
      }
    </div>
  </div>
}
