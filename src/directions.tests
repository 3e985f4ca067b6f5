// No name reorders the words around it on a screen.
import calls { CallError }
import test_tabs { BrowserTab, browser_only, css }
import server/scenarios { TestClient, anonymous, checkpoint, wait }
import ./account
import ./invitations
import ./main { play }
import ./messages
import ./people
import ./scenes/accounts { joined_as, rename_to }
import ./scenes/newsroom { room_with_four_pies }
import ./scenes/old_data { OldText, play_on_old }
import ./scenes/steps { add_answers, sign }

with scenarios

const controls = "\u{202a}\u{202b}\u{202c}\u{202d}\u{202e}\u{2066}\u{2067}\u{2068}\u{2069}"
const hebrew = "דוד כהן"
const arabic = "مريم حداد"

fn says_why(refusal: CallError) -> Bool {
  refusal.kind is :invalid and refusal.message.contains("changes the direction of text")
}

test "a name with a direction control is refused in a rename, in joining and in an invitation" {
  play(() => {
    room = room_with_four_pies()
    (people, since) = (room.editor.send(Server.people.list()), checkpoint())
    for control in controls.chars {
      name = "Ann Lee{control}"
      expect rename_to(room.ann, name) fails e and says_why(e)
      joining = Server.account.join(name, "di@school.example", "a-password", none)
      expect anonymous().send(joining) fails e and says_why(e)
      inviting = Server.people.invite(name, "di@school.example", :writer)
      expect room.editor.send(inviting) fails e and says_why(e)
    }

    wait(1m)
    expect room.editor.send(Server.people.list()) == people
    expect since.outgoing_calls("MAIL").is_empty()
  })
}

test "a name in any script is taken as it's typed" {
  play(() => {
    ann = room_with_four_pies().ann
    for name in ["Zoë O’Neil-Ng", "李安", hebrew, "علی\u{200c}رضا"] {
      rename_to(ann, name)
      expect ann.send(Server.account.me()).name == name
    }
  })
}

test "a direction control that's already saved is left out, and its set can be accepted"
    with test_tabs {
  play_on_old(OldText { name: "Ann Lee\u{202e}" }, room => {
    since = checkpoint()
    _ = room.submission()
    tab = room.editor.open_tab("/desk")
    expect tab.texts(css("tbody .row-link")) == ["Ann Lee and Bo Park"]
    tab.click("Ann Lee and Bo Park")
    expect tab.texts(css("h1")) == ["Ann Lee and Bo Park"]
    tab.click("Copy as text")
    expect (tab.copied() else "").lines()[0] == "Desserts, by Ann Lee and Bo Park"
    tab.click("Accept set")
    tab.click("Accept it")
    expect tab.is_visible("Accepted for the paper")

    wait(1m)
    mails = since.outgoing_calls("MAIL bo@school.example").map(mail => mail.body)
    expect mails[0].lines().has("From ann@school.example (Ann Lee)")
    expect mails.all(mail => mail.lines().has("Desserts, by Ann Lee and Bo Park"))
  })
}

test "a writer's own form leaves out what's no longer taken, so saving it mends their name"
    with test_tabs {
  play_on_old(OldText { name: "Ann\u{202e}\nLee" }, room => {
    tab = room.ann.open_tab("/account")
    expect tab.value("Your name, as it goes on a byline") == "Ann Lee"
    tab.click("Change name")
    expect room.ann.send(Server.account.me()).name == "Ann Lee"
  })
}

test "a right-to-left name is mailed and copied with no hidden character" with test_tabs {
  play(() => {
    (room, since) = (room_with_four_pies(), checkpoint())
    rename_to(room.ann, hebrew)
    tab = room.editor.open_tab("/desk/{room.submission()}")
    tab.click("Copy as text")
    wait(1m)
    (mail, credit) =
      (since.outgoing_calls("MAIL bo@school.example")[0].body, "Desserts, by {hebrew} and Bo Park")
    expect (tab.copied() else "").lines()[0] == credit
    expect mail.lines()[2] == "From ann@school.example ({hebrew})" and mail.lines()[3] == credit
  })
}

test "each possible partner's name is to the left of their count of pairs" with test_tabs {
  browser_only()
  play(() => {
    room = room_with_four_pies()
    add_answers(joined_as(hebrew, "david@school.example"), room.theme, ["Lemon pie", "Quince pie"])
    add_answers(joined_as(arabic, "maryam@school.example"), room.theme, ["Mince pie", "Banana pie"])
    tab = room.ann.open_tab("/themes/{room.theme}")
    (names, counts) =
      (tab.bounding_boxes(css(".matches b")), tab.bounding_boxes(css(".matches .muted")))
    expect names.size == 3
    for at, name in names { expect name.x + name.width <= counts[at].x + 0.5 }
  })
}

// ## On every screen

// Each name below has this letter, which reads from right to left. It's no initial, so it isn't in
// an avatar.
const vav = 'ו'

// By Unicode's rules, text can't reorder what's outside its isolate, which runs from U+2068 to
// U+2069. The end of a paragraph cuts one short, and any other control can reach beyond it.
fn keeps_its_order(text: Str) -> Bool {
  var is_isolated = false
  for c in text.chars {
    if c == if is_isolated { '\u{2069}' } else { '\u{2068}' } {
      is_isolated = not is_isolated
      continue
    }

    ends_paragraph = c is '\u{1c}'..='\u{1e}' | '\u{85}' | '\u{2029}'
    escapes = if is_isolated { ends_paragraph } else { c == vav }
    if escapes or controls.contains("{c}") { return false }
  }

  not is_isolated
}

fn expect_in_order(tab: BrowserTab) {
  text = tab.texts(css("body")).join("")
  expect text.contains("{vav}") and keeps_its_order(text) and keeps_its_order(tab.title())
}

fn expect_in_order_at(reader: TestClient, addresses: [Text]) {
  for address in addresses {
    tab = reader.open_tab(address)
    expect_in_order(tab)
    tab.close()
  }
}

test "whatever name is saved, the words around it keep their order on every screen" with test_tabs {
  set_time_limit(2m)
  name = each(
    hebrew,
    "{hebrew}{controls}",
    "\u{202e}Ann \u{2069}{hebrew}\u{2067}",
    "Ann\u{1c}{hebrew}\u{85}{hebrew}\u{2029}{hebrew}",
  )

  play_on_old(OldText { name }, room => {
    (ann, bo, editor, theme) = (room.ann, room.bo, room.editor, "/themes/{room.theme}")
    editor.send(Server.people.add_domain("example.com"))
    expect_in_order_at(ann, ["/account"])
    expect_in_order_at(room.writer("Cy", ["Lemon pie"]), [theme])
    expect_in_order_at(bo, [theme, "{theme}/invite/{room.id_of(bo, name)}"])

    declined = room.invite(bo, name)
    expect_in_order_at(bo, ["/sets/{declined}"])
    ann.send(Server.invitations.decline(declined))
    withdrawn = room.invite(ann, "Bo Park")
    expect_in_order_at(bo, ["/sets/{withdrawn}"])
    ann.send(Server.invitations.withdraw(withdrawn))
    expect_in_order_at(bo, ["/sets/{declined}", "/sets/{withdrawn}", "/sets"])

    id = room.draft()
    ann.send(Server.messages.send(id, "Hello"))
    sign(ann, id)
    for button in ["Swap Pecan pie", "Leave this set"] {
      tab = bo.open_tab("/sets/{id}")
      tab.click(button)
      expect_in_order(tab)
    }

    room.sign_both(id)
    room.decide(id, :accept)

    // The same answers again get a mark and a refusal, which both name the accepted set.
    add_answers(ann, room.theme, ["Pecan pie", "Humble pie"])
    add_answers(bo, room.theme, ["Apple pie", "Cherry pie"])
    again = room.draft()
    sign(bo, again)
    expect_in_order_at(bo, ["/sets/{again}"])
    sign(ann, again)
    expect_in_order_at(editor, ["/desk", "/people"])
    tab = editor.open_tab("/desk/{again}")
    tab.click("Accept set")
    tab.click("Accept it")
    expect tab.has_text(css("dialog"), "already in an accepted set")
    expect_in_order(tab)

    editor.send(room.disabling("ann"))
    expect_in_order_at(editor, ["/desk/{again}"])
    expect room.send_back(again) fails e and keeps_its_order(e.message)
  })
}

test "a saved name that's nothing but a control leaves every screen working" with test_tabs {
  play_on_old(OldText { name: "\u{202e}" }, room => {
    expect room.bo.open_tab("/themes/{room.theme}").is_visible("ann@school.example")
    _ = room.submission()
    expect room.bo.open_tab("/sets").is_visible("With the editor")
    tab = room.ann.open_tab("/account")
    tab.type("Your name, as it goes on a byline", "Ann Lee")
    tab.click("Change name")
    expect tab.texts(css(".me .wide-only")) == ["Ann Lee"]
  })
}
