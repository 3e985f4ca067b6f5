// The first screen, which lists the themes.
import locale
import ../../src/account
import ../../src/themes { ListedTheme, Theme }
import ./layout { Shell }

view ThemesScreen() at "/" in Shell {
  live me = await Server.account.me()
  live all = await Server.themes.list()
  live open = @all.filter(it => it.theme.is_open)
  live closed = @all.filter(it => not it.theme.is_open).reversed()

  <header>
    <hgroup>
      <h1>"Open themes"</h1>
      <p>"Bring half a set. We'll find the writer who has the other half."</p>
    </hgroup>
    if @me.is_editor {
      <a class="button primary" href="/new-theme">"Post a theme"</a>
    }
  </header>
  if @open.is_empty() {
    <p class="empty">"No theme is open just now. They appear here when an editor posts them."</p>
  }
  <ul class="cards open-themes">
    for listed in @open key listed.theme.id { <ThemeCard listed={listed}/> }
  </ul>
  if not @closed.is_empty() {
    <section>
      <h2>"Past themes"</h2>
      <ul class="cards past-themes">
        for listed in @closed key listed.theme.id { <ThemeCard listed={listed}/> }
      </ul>
    </section>
  }
}

view ThemeCard(listed: ListedTheme) {
  theme = listed.theme

  <li class="card theme-card">
    <p class="kicker"><Deadline theme={theme}/></p>
    <h3><a class="covers" href="/themes/{theme.id}">{theme.details.title}</a></h3>
    <p class="brief">{theme.details.brief}</p>
    <footer class="row">
      <small class="muted">{activity(listed)}</small>
      if listed.match_count > 0 {
        <span class="badge primary end">{listed.match_count.with_noun("match", "matches")}</span>
      }
    </footer>
  </li>
}

fn activity(listed: ListedTheme) -> Text {
  if listed.writer_count == 0 {
    return if listed.theme.is_open { "No answers yet" } else { "No answers" }
  }

  writers = listed.writer_count.with_noun("writer", "writers")
  if listed.my_answer_count == 0 { return writers }
  "{writers} · {listed.my_answer_count.with_noun("answer", "answers")} of yours"
}

pub view Deadline(theme: Theme) {
  verb = if theme.is_open { "Closes" } else { "Closed" }

  "{verb} {locale.date_time(theme.details.deadline)}"
}
