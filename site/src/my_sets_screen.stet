// A writer's invitations and sets, with those that need them first.
import avatar { Avatar }
import widgets/relative_time { RelativeTime }
import ../../share/names { on_screen, plain }
import ../../src/my_sets { Group, ListedSet }
import ./layout { Shell }
import ./squares { Dominoes }

view MySetsScreen() at "/sets" in Shell {
  live sets = await Server.my_sets.list()

  <title>"My sets"</title>
  <h1>"My sets"</h1>
  if @sets.is_empty() {
    <p class="empty">
      <span>
        "Nothing yet. Add answers to "
        <a href="/">"a theme"</a>
        ", and invite a writer who matches."
      </span>
    </p>
  }
  for group in Group.all if @sets.any(set => set.group == group) {
    <section>
      <h2>{heading(group)}</h2>
      <ul class="cards">
        for set in @sets if set.group == group { <SetCard set={set}/> }
      </ul>
    </section>
  }
}

table heading(group: Group) -> Str {
  :my_turn   => "Your turn"
  :under_way => "Under way"
  :accepted  => "Accepted"
  :ended     => "Ended"
}

view SetCard(set: ListedSet) {
  <li class="card set-card">
    <div class="row">
      <span
        class="badge"
        class.warning={set.group is :my_turn}
        class.success={set.group is :accepted}
      >
        {status(set)}
      </span>
      <small class="muted end"><RelativeTime at={set.moved_at} is_past={true}/></small>
    </div>
    <h3><a class="covers" href="/sets/{set.id}">{set.theme_title}</a></h3>
    <p class="partner">
      <Avatar name={plain(set.partner_name)}/><span>"with {on_screen(set.partner_name)}"</span>
    </p>
    <Dominoes pairs={set.pairs}/>
  </li>
}

fn status(set: ListedSet) -> Str {
  is_my_turn = set.group is :my_turn
  match set.stage {
    :invited => if is_my_turn { "You're invited" } else { "Invitation sent" }
    :drafting if set.is_sent_back => if is_my_turn {
      "Sent back"
    } else {
      "Sent back · You've signed"
    }
    :drafting => if is_my_turn { "Ready to sign" } else { "You've signed" }
    :submitted => "With the editor"
    :accepted => "Accepted"
    :passed => "Editor passed"
    :declined => "Declined"
    :withdrawn => "Withdrawn"
    :lapsed => "Lapsed"
    :dissolved => "Broken up"
  }
}
