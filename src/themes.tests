import test_tabs { css, open_tab }
import server/scenarios { TestClient, anonymous, wait }
import ./account { join_by_form, joined, signed_in }
import ./main { play }

// Posts a theme, and returns its id.
pub fn post_theme(editor: TestClient, title: ThemeTitle, open_for: Duration = 168h) -> Text {
  details = Details { title, brief: "Phrases that fit.", deadline: Clock.now() + open_for }
  editor.send(Server.themes.post(details))
}

test "an editor posts a theme, and a writer who joins sees it" with scenarios, test_tabs {
  play(() => {
    desk = signed_in("admin").open_tab("/")
    expect desk.has_text(css(".empty"), "No theme is open")
    desk.click("Post a theme")
    desk.type("Title", "Just Desserts")
    desk.type("What fits", "Phrases with a dessert in them.")
    desk.type("Deadline", "2027-02-28T17:00")
    desk.click("Post theme")
    expect desk.is_visible("Choose a deadline that hasn't passed.")
    desk.type("Deadline", "2027-03-08T17:00")
    desk.click("Post theme")

    tab = open_tab("/")
    join_by_form(tab, "ann")
    expect tab.texts(css(".open-themes h3")) == ["Just Desserts"]
    expect tab.has_text(css(".theme-card"), "Closes Mar 8, 2027, 5:00")
    expect not tab.is_visible("Post a theme")
  })
}

test "open themes are listed soonest first, and past ones latest first" with scenarios, test_tabs {
  play(() => {
    editor = signed_in("admin")
    for (title, open_for) in [("Birds", 9h), ("Coins", 1h), ("Dogs", 5h), ("Eggs", 2h)] {
      _ = post_theme(editor, title, open_for)
    }

    wait(3h)
    tab = editor.open_tab("/")
    expect tab.texts(css(".open-themes h3")) == ["Dogs", "Birds"]
    expect tab.texts(css(".past-themes h3")) == ["Eggs", "Coins"]
  })
}

test "a writer can't post a theme, and a visitor can't read them" with scenarios {
  play(() => {
    expect post_theme(joined("ann"), "Mine") fails e and e.kind is :forbidden
    expect anonymous().send(Server.themes.list()) fails e and e.kind is :signed_out
  })
}
