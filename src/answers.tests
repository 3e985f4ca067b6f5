import test_tabs { css }
import server/scenarios { kill, start, wait }
import ./main { play }
import ./scenes/accounts { joined, signed_in }
import ./scenes/newsroom { room_with_four_pies }
import ./scenes/old_data { OldText, play_on_old }
import ./scenes/steps { add_answers, answer_id, clue_in, post_theme, set_clue, stage_of, texts_in }

test "a writer sees the count as they type, and their answers longest first"
    with scenarios, test_tabs {
  play(() => {
    tab = joined("ann").open_tab("/themes/{post_theme(signed_in("admin"), "Desserts")}")
    tab.type("Answer", "Easy as pie!")
    expect tab.texts(css("output")) == ["9 letters"]
    tab.click("Add answer")
    tab.type("Answer", "That's a trifle")
    tab.type("Clue (optional)", "No big deal")
    tab.click("Add answer")

    expect tab.value("Answer") == ""
    expect tab.texts(css(".answer .length")) == ["12", "9"]
    expect tab.texts(css(".answer .squares > span")).join("") == "THATSATRIFLEEASYASPIE"
    expect tab.texts(css(".answer .caption")) == ["That's a trifle · No big deal", "Easy as pie!"]
  })
}

test "a mistake is explained, and what was typed stays" with scenarios, test_tabs {
  play(() => {
    (ann, theme) = (joined("ann"), post_theme(signed_in("admin"), "Desserts"))
    add_answers(ann, theme, ["Easy as pie"])
    tab = ann.open_tab("/themes/{theme}")
    for (typed, message) in [
      ("easy-as-PIE!", "You already have an answer with those letters."),
      ("Pi", "An answer needs at least 3 letters."),
      ("3 layer cake", "Spell out numbers, since a grid holds only letters."),
    ] {
      tab.type("Answer", typed)
      tab.click("Add answer")
      expect tab.is_visible(message) and tab.value("Answer") == typed
    }

    expect tab.count(css(".answer")) == 1
  })
}

test "a letter in brackets or a flag is refused in each form, which says so as it's typed"
    with scenarios, test_tabs {
  (address, opener, field, button) = each(
    ("theme", "", "#new-answer", "Add answer"),
    ("theme", "Edit Tarts", "#edited-answer", "Save"),
    ("set", "Swap Apple pie", "#typed-answer", "Swap it in"),
  )

  play(() => {
    room = room_with_four_pies()
    id = room.draft()
    add_answers(room.ann, room.theme, ["Tarts"])
    answers = room.ann.send(Server.answers.mine(room.theme))
    tab = room.ann.open_tab(if address == "set" { "/sets/{id}" } else { "/themes/{room.theme}" })
    if opener != "" { tab.click(opener) }
    for (typed, letter) in [
      ("⒫ie tin", "⒫"), ("🄟ie tin", "🄟"), ("🇵ie tin", "🇵"), ("Flag day 🇺🇸", "🇺"),
    ] {
      message = "Write {letter} with the letters A to Z."
      tab.type(css(field), typed)
      expect tab.texts(css("output")) == [message]
      tab.click(button)
      expect tab.texts(css(".field-error")) == [message]
    }

    expect room.ann.send(Server.answers.mine(room.theme)) == answers
  })
}

test "other symbols count as punctuation" with scenarios {
  play(() => {
    (ann, theme) = (joined("ann"), post_theme(signed_in("admin"), "Desserts"))
    add_answers(ann, theme, ["Pie™ dish", "I ❤ pie"])
    expect ann.send(Server.answers.mine(theme)).map(answer => answer.length) == [7, 4]
  })
}

test "a saved answer with a letter in brackets keeps its length, and can still be used"
    with scenarios {
  play_on_old(OldText { answer: "⒫ie tin" }, room => {
    add_answers(room.bo, room.theme, ["Tarts"])
    id = room.draft()
    set_clue(room.ann, id, "⒫ie tin", "Baker's need")
    room.sign_both(id)
    room.decide(id, :accept)
    expect room.ann.send(Server.answers.mine(room.theme)).map(answer => answer.length) == [9, 8, 5]
    expect texts_in(room.editor, id)[4..] == ["⒫ie tin", "Tarts"]
    expect clue_in(room.editor, id, "⒫ie tin") == "Baker's need"
    expect stage_of(room.ann, id) is :accepted
  })
}

test "a saved answer with a letter in brackets can only be edited to one without it"
    with scenarios, test_tabs {
  play_on_old(OldText { answer: "⒫ie tin" }, room => {
    before = room.ann.send(Server.answers.mine(room.theme))
    tab = room.ann.open_tab("/themes/{room.theme}")
    expect tab.texts(css(".answer .length")) == ["9", "8", "5"]
    tab.click("Edit ⒫ie tin")
    tab.type(css("dialog input:not(#edited-answer)"), "Baker's need")
    tab.click("Save")
    expect tab.texts(css(".field-error")) == ["Write ⒫ with the letters A to Z."]
    expect room.ann.send(Server.answers.mine(room.theme)) == before

    tab.type(css("#edited-answer"), "Pie tin")
    tab.click("Save")
    expect tab.texts(css(".answer .length")) == ["9", "8", "6"]
    expect tab.texts(css(".answer .caption"))[2] == "Pie tin · Baker's need"
  })
}

test "a writer edits an answer, and then removes it" with scenarios, test_tabs {
  play(() => {
    (ann, theme) = (joined("ann"), post_theme(signed_in("admin"), "Desserts"))
    add_answers(ann, theme, ["Easy as pie"])
    tab = ann.open_tab("/themes/{theme}")
    tab.click("Edit Easy as pie")
    tab.type(css("#edited-answer"), "Cutie pie")
    tab.click("Save")
    expect tab.texts(css(".answer .length")) == ["8"] and not tab.is_visible("Save")
    tab.click("Remove Cutie pie")
    tab.click("Remove")
    expect tab.count(css(".answer")) == 0
  })
}

test "an edit that's refused leaves the answer as it was" with scenarios {
  play(() => {
    (ann, theme) = (joined("ann"), post_theme(signed_in("admin"), "Desserts"))
    add_answers(ann, theme, ["Easy as pie", "Cutie pie"])
    id = answer_id(ann, theme, "Cutie pie")
    expect ann.send(Server.answers.replace(id, Words { text: "Easy as pie", clue: "" })) fails _
    expect answer_id(ann, theme, "Cutie pie") == id

    ann.send(Server.answers.replace(id, Words { text: "Cutie pie", clue: "Sweetheart" }))
    expect ann.send(Server.answers.remove(id)) fails e and e.message.contains("edited or removed")
  })
}

test "nobody else can edit or remove an answer, even an editor" with scenarios {
  play(() => {
    (ann, editor) = (joined("ann"), signed_in("admin"))
    theme = post_theme(editor, "Desserts")
    add_answers(ann, theme, ["Easy as pie"])
    (id, words) = (answer_id(ann, theme, "Easy as pie"), Words { text: "Mud pie", clue: "" })
    for other in [joined("bo"), editor] {
      expect other.send(Server.answers.mine(theme)).is_empty()
      expect other.send(Server.answers.remove(id)) fails e and e.kind is :not_found
      expect other.send(Server.answers.replace(id, words)) fails e and e.kind is :not_found
    }
  })
}

test "a form that's left open past the deadline is refused" with scenarios, test_tabs {
  play(() => {
    (ann, theme) = (joined("ann"), post_theme(signed_in("admin"), "Desserts", open_for: 1m))
    tab = ann.open_tab("/themes/{theme}")
    tab.type("Answer", "Easy as pie")
    wait(1m)
    tab.click("Add answer")
    expect tab.has_text(css("body"), "deadline has passed")
    expect ann.send(Server.answers.mine(theme)).is_empty()
  })
}

test "removing answers doesn't get round the limit" with scenarios {
  play(() => {
    (ann, theme) = (joined("ann"), post_theme(signed_in("admin"), "Desserts"))
    for _ in 0..60 {
      add_answers(ann, theme, ["Guess"])
      ann.send(Server.answers.remove(answer_id(ann, theme, "Guess")))
    }

    expect add_answers(ann, theme, ["Guess"]) fails e and e.message.contains("takes 60 answers")
  })
}

test "an answer is added once, through a lost reply and a restart" with scenarios, test_tabs {
  play(() => {
    (ann, theme) = (joined("ann"), post_theme(signed_in("admin"), "Desserts"))
    tab = ann.open_tab("/themes/{theme}")
    tab.type("Answer", "Easy as pie")
    tab.set_network(:lost_reply(1))
    tab.click("Add answer")
    kill()
    start([])
    wait(45s)
    expect tab.texts(css(".answer .caption")) == ["Easy as pie"] and tab.value("Answer") == ""
  })
}
