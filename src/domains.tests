import tasks
import test_tabs { css, open_tab }
import server/scenarios { anonymous, checkpoint, wait }
import ./account
import ./main { scene_settings }
import ./people
import ./reset
import ./scenes/accounts { code_mailed_to, code_to_join, invited, joined_as, post_join, signed_in }

fn play_with_no_domains(scene: fn()) { scenarios.run(main.main, settings: scene_settings(), scene) }

test "an entry has to be a domain, and is kept in lower case" {
  expect parse(each("school.example", " School.EXAMPLE ")) == "school.example"
  expect parse("mail.xn--mller-kva.example") == "mail.xn--mller-kva.example"
  for entry in [
    "", " ", "di@school.example", "@school.example", "school", "school.example.", ".school.example",
    "*.school.example", "https://school.example", "a.example, b.example", "10.0.0.1",
  ] {
    expect parse(entry) is none
  }
}

test "an admin lists the school's domains under People" with scenarios, test_tabs {
  play_with_no_domains(() => {
    tab = signed_in("admin").open_tab("/people")
    warning = "Nobody can join uninvited until you list a domain."
    expect tab.is_visible(warning)
    for entry in ["School.Example", "college.example", "school.example", "di@school.example"] {
      tab.type("Domain", entry)
      tab.click("Add domain")
    }

    expect tab.has_text(css("main"), "Enter just the part of an address after the @")
    expect tab.texts(css(".domains span")) == ["college.example", "school.example"]
    tab.click("Remove college.example")
    expect tab.texts(css(".domains span")) == ["school.example"] and not tab.is_visible(warning)
    tab.click("Remove school.example")
    expect tab.is_visible(warning)
  })
}

test "nobody but an admin can change the list" with scenarios, test_tabs {
  play_with_no_domains(() => {
    signed_in("admin").send(Server.people.add_domain("school.example"))
    ((ed, _), (ann, _)) = (invited("ed", :editor), invited("ann"))
    for change in [
      Server.people.add_domain("elsewhere.example"),
      Server.people.remove_domain("school.example"),
    ] {
      expect ed.send(change) fails e and e.kind is :forbidden
      expect ann.send(change) fails e and e.kind is :forbidden
      expect anonymous().send(change) fails e and e.kind is :signed_out
    }

    expect anonymous().send(Server.account.school_domains()) == ["school.example"]
    expect not ed.open_tab("/people").is_visible("Add domain")
  })
}

test "only an address at a listed domain, with no +, is mailed a code and joins" with scenarios {
  play_with_no_domains(() => {
    signed_in("admin").send(Server.people.add_domain("school.example"))
    expect joined_as("Cy", "Cy@School.Example").send(Server.account.me()).name == "Cy"

    since = checkpoint()
    for address in [
      "eve@elsewhere.example", "eve@notschool.example", "eve@mail.school.example",
      "eve@school.example.net", "ann+2@school.example", "eve@school.example.", "eve@ſchool.example",
      "eve@elsewhere.example@school.example", "eve@school.example@elsewhere.example",
      "school.example", "", "admin@example.com",
    ] {
      expect anonymous().send(Server.account.join("Eve", address, "a-password", none)) fails e
        and e.message.contains("an address at school.example, with no + in it")
    }

    // Some relays would pass these on to elsewhere.example.
    for address in [
      "eve%elsewhere.example@school.example", "elsewhere.example!eve@school.example",
    ] {
      expect post_join("Eve", address, none).status() is 400..=499
    }

    wait(1m)
    expect since.outgoing_calls("MAIL").is_empty()
  })
}

test "a refusal doesn't tell whether the address has an account" with scenarios {
  code: Text? = each(none, some("k7qm-2x9d-ht4b"))
  play_with_no_domains(() => {
    signed_in("admin").send(Server.people.add_domain("school.example"))
    (known, unknown) =
      (post_join("Eve", "admin@example.com", code), post_join("Eve", "eve@example.com", code))
    expect known.contains("school.example")
    expect known.status() == unknown.status() and known.body == unknown.body
  })
}

test "emptying the list stops a code that was mailed, but no account or invitation"
    with scenarios, test_tabs {
  play_with_no_domains(() => {
    admin = signed_in("admin")
    admin.send(Server.people.add_domain("school.example"))
    _ = joined_as("Ann Lee", "ann@school.example")
    (tab, since) = (open_tab("/"), checkpoint())
    tab.click("Create an account")
    expect tab.has_text(css(".sign-in"), "use an address at school.example")
    tab.type("Email", "di@school.example")
    tab.type("Name", "Di")
    tab.type("Password", "a-password")
    tab.click("Join")
    tab.type("Code", code_mailed_to("di@school.example", since))

    admin.send(Server.people.remove_domain("school.example"))
    tab.click("Join")
    expect tab.is_visible("To join, ask an editor for an invitation.")
    expect admin.send(Server.people.list()).map(it => it.name) == ["Admin", "Ann Lee"]

    later = open_tab("/", browser: "phone")
    later.click("Create an account")
    expect later.is_visible("To join, ask an editor for an invitation.")
      and later.count(css("form")) == 0

    expect signed_in("ann", "school.example").send(Server.account.me()).name == "Ann Lee"
    invited("ed", :editor).0
      .send(Server.people.invite("Guest", "guest+xw@elsewhere.example", :writer))
    link_code = code_mailed_to("guest+xw@elsewhere.example", since)
    anonymous().send(Server.reset.set_password(link_code, "a-password"))
    expect signed_in("guest+xw", "elsewhere.example").send(Server.account.me()).name == "Guest"
  })
}

test "someone who joins as their domain is removed either gets in first or is told why"
    with scenarios {
  play_with_no_domains(() => {
    admin = signed_in("admin")
    admin.send(Server.people.add_domain("school.example"))
    code = code_to_join("di@school.example")
    (reply, count_once_removed) = simulate(
      only: [],
      () => tasks.all(
        () => post_join("Di", "di@school.example", code),
        () => {
          admin.send(Server.people.remove_domain("school.example"))
          admin.send(Server.people.list()).size
        },
      ),
    )

    expect admin.send(Server.people.list()).size == count_once_removed
    expect if count_once_removed == 2 {
      reply.status() == 200
    } else {
      reply.contains("ask an editor")
    }
  })
}
