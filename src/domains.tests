import test_tabs { css }
import server/scenarios { anonymous }
import ./account { signed_in }
import ./main { play }
import ./people { invited }

test "an entry has to be a domain, and is kept in lower case" {
  expect parse(each("school.example", " School.EXAMPLE ")) == "school.example"
  expect parse("mail.xn--mller-kva.example") == "mail.xn--mller-kva.example"
  for entry in [
    "", " ", "di@school.example", "@school.example", "school", "school.example.", ".school.example",
    "*.school.example", "https://school.example", "a.example, b.example", "10.0.0.1",
  ] {
    expect parse(entry) is none
  }
}

test "an admin lists the school's domains under People" with scenarios, test_tabs {
  play(() => {
    tab = signed_in("admin").open_tab("/people")
    warning = "Nobody can join uninvited until you list a domain."
    expect tab.is_visible(warning)
    for entry in ["School.Example", "college.example", "school.example", "di@school.example"] {
      tab.type("Domain", entry)
      tab.click("Add domain")
    }

    expect tab.has_text(css("main"), "Enter just the part of an address after the @")
    expect tab.texts(css(".domains span")) == ["college.example", "school.example"]
    tab.click("Remove college.example")
    expect tab.texts(css(".domains span")) == ["school.example"] and not tab.is_visible(warning)
    tab.click("Remove school.example")
    expect tab.is_visible(warning)
  })
}

test "nobody but an admin can change the list" with scenarios, test_tabs {
  play(() => {
    signed_in("admin").send(Server.people.add_domain("school.example"))
    ((ed, _), (ann, _)) = (invited("ed", :editor), invited("ann"))
    for change in [
      Server.people.add_domain("elsewhere.example"),
      Server.people.remove_domain("school.example"),
    ] {
      expect ed.send(change) fails e and e.kind is :forbidden
      expect ann.send(change) fails e and e.kind is :forbidden
      expect anonymous().send(change) fails e and e.kind is :signed_out
    }

    expect anonymous().send(Server.account.school_domains()) == ["school.example"]
    expect not ed.open_tab("/people").is_visible("Add domain")
  })
}
