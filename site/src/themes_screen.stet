// The first screen, which lists the themes.
import locale
import ../../src/account
import ../../src/themes { Theme }
import ./layout { Shell }

view ThemesScreen() at "/" in Shell {
  live me = await Server.account.me()
  live all = await Server.themes.list()
  live open = @all.filter(theme => theme.is_open)
  live closed = @all.filter(theme => not theme.is_open).reversed()

  <header>
    <hgroup>
      <h1>"Open themes"</h1>
      <p>"Bring half a set. We'll find the writer who has the other half."</p>
    </hgroup>
    if @me.is_editor {
      <a class="button primary" href="/new-theme">"Post a theme"</a>
    }
  </header>
  if @open.is_empty() {
    <p class="empty">"No theme is open just now. They appear here when an editor posts them."</p>
  }
  <ul class="cards open-themes">
    for theme in @open { <ThemeCard theme={theme}/> }
  </ul>
  if not @closed.is_empty() {
    <section>
      <h2>"Past themes"</h2>
      <ul class="cards past-themes">
        for theme in @closed { <ThemeCard theme={theme}/> }
      </ul>
    </section>
  }
}

view ThemeCard(theme: Theme) {
  <li class="card theme-card">
    <p class="kicker"><Deadline theme={theme}/></p>
    <h3><a class="covers" href="/themes/{theme.id}">{theme.details.title}</a></h3>
    <p class="brief">{theme.details.brief}</p>
  </li>
}

pub view Deadline(theme: Theme) {
  verb = if theme.is_open { "Closes" } else { "Closed" }

  "{verb} {locale.date_time(theme.details.deadline)}"
}
