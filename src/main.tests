// Scenes run the real main on a simulated network, disk and clock. themes.tests has examples.
import test_tabs { css, open_tab }
import server/scenarios
import ./people
import ./scenes/accounts { join_by_form, sign_in_by_form, signed_in }
import ./scenes/accounts { joined }     // so that stet eval has it
import ./scenes/newsroom { busy_room }  // so that stet eval has it

// Starts the server, lets anyone at example.com join, and runs a scene.
pub fn play(scene: fn()) {
  scenarios.run(main, settings: scene_settings(), () => {
    signed_in("admin").send(Server.people.add_domain("example.com"))
    scene()
  })
}

// These add the admin, and send mail to a fake relay, where a scene can read it.
pub fn scene_settings() -> List<Text> {
  [
    "ADMIN_EMAIL=admin@example.com",
    "ADMIN_PASSWORD=a-password",
    "SMTP={scenarios.mail_relay_address("smtp")}",
    "MAIL_FROM=app@example.com",
    "SITE_URL=https://app.example",
  ]
}

test "the example in README.md takes two writers to an accepted set" with scenarios, test_tabs {
  set_time_limit(2m)
  scenarios.run(main, settings: scene_settings(), () => {
    tab = open_tab("/")
    sign_in_by_form(tab, "admin", "a-password")
    tab.click("People")
    tab.type("Domain", "school.example")
    tab.click("Add domain")
    tab.click("Themes")
    tab.click("Post a theme")
    tab.type("Title", "Desserts")
    tab.type("What fits", "Phrases with a dessert in them.")
    tab.type("Deadline", "2027-03-08T17:00")
    tab.click("Post theme")

    for (name, address, answers) in [
      ("Ann Lee", "ann@school.example", ["Apple pie", "Cherry pie"]),
      ("Bo Park", "bo@school.example", ["Pecan pie", "Humble pie"]),
    ] {
      tab.click("Sign out")
      join_by_form(tab, name, address)
      tab.click("Desserts")
      for answer in answers {
        tab.type("Answer", answer)
        tab.click("Add answer")
      }
    }

    expect tab.is_visible("Ann Lee · 2 pairs")
    tab.click("Invite Ann Lee")
    tab.click("Send invitation")
    expect tab.texts(css(".pair .caption")) == ["Humble pie", "Hidden", "Pecan pie", "Hidden"]

    for (name, domain, section, set, buttons) in [
      ("ann", "school.example", "/sets", "Desserts", ["Accept invitation", "Sign the set"][..]),
      ("bo", "school.example", "/sets", "Desserts", ["Sign and send to the editor"]),
      ("admin", "example.com", "/desk", "Bo Park and Ann Lee", ["Accept set", "Accept it"]),
    ] {
      tab.click("Sign out")
      sign_in_by_form(tab, name, "a-password", domain)
      tab.click(css("nav a[href='{section}']"))
      tab.click(set)
      for button in buttons { tab.click(button) }
    }

    expect tab.is_visible("Accepted for the paper")
    tab.click("Copy as text")
    expect tab.copied() == """
      Desserts, by Bo Park and Ann Lee

      HUMBLEPIE (9)
      CHERRYPIE (9)

      PECANPIE (8)
      APPLEPIE (8)
      """
  })
}
