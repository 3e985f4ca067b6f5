// The editors' list of accounts. For anyone else the query is refused, and they get the error page.
import extra/data_table { DataTable }
import ../../share/names { on_screen }
import ../../src/account
import ../../src/people { Person }
import ../../src/roles { Role }
import ./layout { Field, Shell }

view PeopleScreen() at "/people" in Shell {
  live everyone = await Server.people.list()
  live me = await Server.account.me()
  live domains = await Server.account.school_domains()

  <title>"People"</title>
  <h1>"People"</h1>
  <PeopleTable people={@everyone} is_admin={@me.is_admin}/>
  <h2>"Invite someone"</h2>
  <form
    class="card form-card"
    on.submit={
      await Server.people.invite(form)
      form.reset()
    }
  >
    <Field label="Their name" name="name" required autocomplete="off"/>
    <Field label="Their email" name="email" type="email" required autocomplete="off"/>
    <label>
      "Their role"
      <select name="role">
        for role in Role.all.filter(it => @me.is_admin or it is :writer) key role {
          <option value={role}>{role.name}</option>
        }
      </select>
    </label>
    if @me.is_admin {
      <p class="muted">"An admin can demote or disable any other admin, including you."</p>
    }
    <button class="primary">"Invite"</button>
  </form>
  if @me.is_admin { <DomainList domains={@domains}/> }
}

view DomainList(domains: List<Text>) {
  <h2>"The school's mail domains"</h2>
  <div class="card form-card stack">
    if domains.is_empty() {
      <p class="alert warning">"Nobody can join uninvited until you list a domain."</p>
    } else {
      <p class="muted">
        "Anyone with an address at one of these, with no + in it, can join uninvited."
      </p>
    }
    <ul class="list domains" tabindex="-1">
      for domain in domains {
        <li>
          <span>{domain}</span>
          <button
            class="small end"
            aria-label="Remove {domain}"
            on.click={await Server.people.remove_domain(domain)}
          >
            "Remove"
          </button>
        </li>
      }
    </ul>
    <form
      on.submit={
        await Server.people.add_domain(form)
        form.reset()
      }
    >
      <Field label="Domain" name="entry" placeholder="school.example" required autocomplete="off"/>
      <button>"Add domain"</button>
    </form>
  </div>
}

view PeopleTable(people: List<Person>, is_admin: Bool) {
  live columns = [
    data_table.column("name", "Name", cell_class: "wrap"),
    data_table.column("email", "Email", cell_class: "wrap"),
    data_table.column("role", "Role", filter: true, cell_class: "card-top"),
    data_table.column("changes", "Change", cell_class: "wrap", has_data: false),
  ]
  live table = data_table.table(people, person => person.id, @columns, default_sort: "name")

  <DataTable table={@table} label="People">
    view cell(person, field) {
      match field {
        "name" => "{on_screen(person.name)}"
        "role" => <RoleBadge person={person}/>
        "changes" => <PersonButtons person={person} is_admin={is_admin}/>
        else => "{@table.cell_text(person, field)}"
      }
    }
  </DataTable>
}

view RoleBadge(person: Person) {
  <span class="badge" class.primary={person.role is not :writer}>
    {person.role.name}
    if person.is_invited { ", invited" }
    if person.is_disabled { ", disabled" }
  </span>
}

view PersonButtons(person: Person, is_admin: Bool) {
  <div class="row" tabindex="-1">
    if person.may_change {
      for role in Role.all.filter(it => is_admin and it != person.role) key role {
        <button
          class="small"
          aria-label="Make {person.email} {role.name}"
          on.click={await Server.people.set_role(person.id, role)}
        >
          "Make {role.name}"
        </button>
      }
      verb = if person.is_disabled { "Enable" } else { "Disable" }
      <button
        class="small"
        aria-label="{verb} {person.email}"
        on.click={await Server.people.set_disabled(person.id, not person.is_disabled)}
      >
        {verb}
      </button>
      if person.is_invited {
        <button
          class="small"
          aria-label="Delete {person.email}"
          on.click={await Server.people.withdraw(person.id)}
        >
          "Delete"
        </button>
      }
    }
  </div>
}
