import test_tabs { css, open_tab }
import server/scenarios { anonymous, wait }
import ./answers { Words }
import ./main { play }
import ./scenes/accounts { join_by_form, joined, signed_in }
import ./scenes/newsroom { room_with_four_pies }
import ./scenes/steps { add_answers, answer_id, post_theme }

test "an editor posts a theme, and a writer who joins sees it" with scenarios, test_tabs {
  play(() => {
    desk = signed_in("admin").open_tab("/")
    expect desk.has_text(css(".empty"), "No theme is open")
    desk.click("Post a theme")
    desk.type("Title", "Just Desserts")
    desk.type("What fits", "Phrases with a dessert in them.")
    desk.type("Deadline", "2027-02-28T17:00")
    desk.click("Post theme")
    expect desk.is_visible("Choose a deadline that hasn't passed.")
    desk.type("Deadline", "2027-03-08T17:00")
    desk.click("Post theme")
    expect desk.texts(css("h1")) == ["Just Desserts"]

    tab = open_tab("/")
    join_by_form(tab, "ann", "ann@example.com")
    expect tab.texts(css(".open-themes h3")) == ["Just Desserts"]
    expect tab.has_text(css(".theme-card"), "Closes Mar 8, 2027, 5:00")
    expect not tab.is_visible("Post a theme")
  })
}

test "open themes are listed soonest first, and past ones latest first" with scenarios, test_tabs {
  play(() => {
    editor = signed_in("admin")
    for (title, open_for) in [("Birds", 9h), ("Coins", 1h), ("Dogs", 5h), ("Eggs", 2h)] {
      _ = post_theme(editor, title, open_for)
    }

    wait(3h)
    tab = editor.open_tab("/")
    expect tab.texts(css(".open-themes h3")) == ["Dogs", "Birds"]
    expect tab.texts(css(".past-themes h3")) == ["Eggs", "Coins"]
  })
}

test "an editor closes a theme by moving its deadline" with scenarios, test_tabs {
  play(() => {
    editor = signed_in("admin")
    tab = editor.open_tab("/themes/{post_theme(editor, "Birds")}")
    tab.click("Edit theme")
    tab.type("Deadline", "2027-03-01T08:00")
    tab.click("Save")
    expect tab.has_text(css("main"), "Closed Mar 1, 2027, 8:00")
  })
}

test "a closed theme only lets a writer remove answers, until it's reopened"
    with scenarios, test_tabs {
  play(() => {
    room = room_with_four_pies(apple_clue: "")
    add_answers(room.ann, room.theme, ["Mud pie"])
    room.pass_deadline()
    page = "/themes/{room.theme}"
    tab = room.ann.open_tab(page)
    expect tab.has_text(css("main"), "This theme has closed.")
    expect tab.count(css("form")) == 0 and not tab.is_visible("Possible partners")
    expect tab.is_visible("Remove Mud pie") and not tab.is_visible("Edit Mud pie")

    mud = answer_id(room.ann, room.theme, "Mud pie")
    expect room.ann.send(Server.answers.replace(mud, Words { text: "Mud cake", clue: "" })) fails e
      and e.message.contains("deadline has passed")
    tab.click("Remove Mud pie")
    tab.click("Remove")
    expect tab.texts(css(".answer .caption")) == ["Cherry pie", "Apple pie"]
    expect room.editor.open_tab(page).is_visible("You didn't answer this theme.")

    room.move_deadline(Clock.now() + 24h)
    tab.reload()
    tab.type("Answer", "Pot pie")
    tab.click("Add answer")
    expect tab.texts(css(".answer .caption")) == ["Cherry pie", "Apple pie", "Pot pie"]
    tab.click("Invite Bo Park")
    tab.click("Send invitation")
    expect tab.is_visible("Waiting for Bo Park to reply")
  })
}

test "one editor's change doesn't silently undo another's" with scenarios {
  play(() => {
    editor = signed_in("admin")
    id = post_theme(editor, "Birds")
    was = editor.send(Server.themes.one(id)).details
    _ = editor.send(Server.themes.update(id, Edit.of(was, Details { ..was, title: "Owls" })))
    late = Edit.of(was, Details { ..was, title: "Hawks" })
    expect editor.send(Server.themes.update(id, late)) fails e and e.code == "changed_elsewhere"
    expect editor.send(Server.themes.one(id)).details.title == "Owls"
  })
}

test "a writer can't post or change a theme, and a visitor can't read one" with scenarios {
  play(() => {
    (ann, id) = (joined("ann"), post_theme(signed_in("admin"), "Birds"))
    was = ann.send(Server.themes.one(id)).details
    expect post_theme(ann, "Mine") fails e and e.kind is :forbidden
    expect ann.send(Server.themes.update(id, Edit.of(was, was))) fails e and e.kind is :forbidden
    expect anonymous().send(Server.themes.list()) fails e and e.kind is :signed_out
  })
}
