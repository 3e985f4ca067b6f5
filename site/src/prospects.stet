// The writers whose answers would make a set with yours, and the lengths that would bring more.
import avatar { Avatar }
import locale
import ../../share/names { on_screen, plain }
import ../../src/partners { Hint, LengthCount, Match, Prospects }
import ./layout { Address }
import ./squares { Dominoes, Legend }

const most_hints = 4
const most_names = 3

pub view Partners(theme_id: Str, prospects: Prospects) {
  <section class="stack">
    <hgroup>
      <h2>"Possible partners"</h2>
      <p>"Your unused answers and theirs make at least two pairs."</p>
    </hgroup>
    if prospects.matches.is_empty() {
      <p class="empty">
        "Nobody yet. Answers of several different lengths give you the best chance."
      </p>
    }
    <ul class="list matches">
      for found in prospects.matches { <MatchRow theme_id={theme_id} found={found}/> }
    </ul>
  </section>
  if not prospects.hints.is_empty() {
    <section class="stack">
      <h2>"One answer away"</h2>
      <ul class="list hints">
        for at, hint in prospects.hints if at < most_hints key at { <HintRow hint={hint}/> }
      </ul>
    </section>
  }
  if prospects.lengths.any(count => count.mine + count.others > 0) {
    <LengthChart counts={prospects.lengths}/>
  }
}

view MatchRow(theme_id: Str, found: Match) {
  name = on_screen(found.name)

  <li>
    <Avatar name={plain(found.name)}/>
    <div class="entry">
      <span><b>{name}</b> <span class="muted">" · {found.pairs.size} pairs"</span></span>
      <Address address={found.address}/>
      <Dominoes pairs={found.pairs}/>
    </div>
    if found.invitation_id is some(id) {
      <a class="button ghost" href="/sets/{id}" aria-label="See your invitation with {name}">
        "See invitation"
      </a>
    } else {
      <a
        class="button"
        href="/themes/{theme_id}/invite/{found.writer_id}"
        aria-label="Invite {name}"
      >
        "Invite"
      </a>
    }
  </li>
}

view HintRow(hint: Hint) {
  lengths = locale.list(hint.lengths.map(length => "{length}"), :disjunction)
  writers = some_of(hint.names.map(name => on_screen(name)))

  <li>
    <p>"Add one of " <b>"{lengths} letters"</b> " to match with {writers}."</p>
  </li>
}

fn some_of(names: [Text]) -> Text {
  if names.size <= most_names { return locale.list(names) }
  named = most_names - 1
  locale.list(names[..named] + ["{names.size - named} others"])
}

view LengthChart(counts: List<LengthCount>) {
  live tallest = max(1, counts.map(count => count.mine + count.others).max() else 0)

  <section class="stack">
    <hgroup>
      <h2>"Unused answers, by length"</h2>
      <Legend yellow="Yours" blue="Other writers'"/>
    </hgroup>
    <ol class="length-chart">
      for count in counts {
        total = count.mine + count.others
        <li
          role="img"
          aria-label="{count.length} letters: {count.mine} yours, {count.others} by others"
        >
          if total > 0 { <small>"{total}"</small> }
          if count.others > 0 {
            <span class="bar bar-blue" style.height="{count.others * 80 / @tallest}px"></span>
          }
          if count.mine > 0 {
            <span class="bar bar-yellow" style.height="{count.mine * 80 / @tallest}px"></span>
          }
          <span class="tick">"{count.length}"</span>
        </li>
      }
    </ol>
  </section>
}
