// Anyone can take any name, so it's an address that says who a writer is.
import test_tabs { BrowserTab, browser_only, css, open_tab }
import server/scenarios { checkpoint, last_as_reply, wait }
import ./answers
import ./main { play }
import ./people
import ./scenes/accounts { joined_as }
import ./scenes/newsroom { room_with_four_pies }
import ./scenes/steps { add_answers, answer_id, texts_in }
import ./set_rows { Stage }

test "a stranger who takes a friend's name can be told from them" with scenarios, test_tabs {
  play(() => {
    room = room_with_four_pies()
    eve = joined_as("Bo Park", "eve@school.example")
    add_answers(eve, room.theme, ["aaaaaaaa", "bbbbbbbbb"])
    tab = room.ann.open_tab("/themes/{room.theme}")
    expect tab.texts(css(".matches b")) == ["Bo Park", "Bo Park"]
    expect tab.has_text(css(".matches li:first-child"), "bo@school.example")
    expect tab.has_text(css(".matches li:last-child"), "eve@school.example")

    since = checkpoint()
    id = room.invite(eve, "Ann Lee")
    tab.visit("/sets/{id}")
    expect tab.has_text(css("main"), "eve@school.example")
    expect not tab.has_text(css("main"), "bo@school.example")
    wait(1m)
    expect last_as_reply(since.outgoing_calls("MAIL ann@school.example")).body
      .contains("eve@school.example")
    expect texts_in(room.ann, id) == ["?", "Cherry pie", "?", "Apple pie"]
    expect texts_in(eve, id) == ["bbbbbbbbb", "?", "aaaaaaaa", "?"]
  })
}

test "whatever their name, a writer's own address is shown before anyone invites or accepts them"
    with scenarios, test_tabs {
  name = each(
    "Eve",
    "Ann Lee",
    "bo@school.example",
    "Bo Park (bo@school.example)",
    "Bo From bo@school.example",
  )
  play(() => {
    room = room_with_four_pies()
    room.bo.send(Server.answers.remove(answer_id(room.bo, room.theme, "Pecan pie")))
    eve = joined_as(name, "eve@school.example")
    add_answers(eve, room.theme, ["aaaaaaaa", "bbbbbbbbb"])
    tab = room.ann.open_tab("/themes/{room.theme}")
    expect tab.texts(css(".address")) == ["eve@school.example"]
    tab.click(css(".matches a"))
    expect tab.is_visible("Send invitation")
      and tab.texts(css(".address")) == ["eve@school.example"]

    since = checkpoint()
    tab.visit("/sets/{room.invite(eve, "Ann Lee")}")
    expect tab.texts(css(".address")) == ["ann@school.example", "eve@school.example"]
    tab.click("Accept invitation")
    wait(1m)

    // A mail is plain text, so its first address has to be the real one.
    for (to, from) in [("ann", "eve"), ("eve", "ann")] {
      mail = last_as_reply(since.outgoing_calls("MAIL {to}@school.example")).body
      expect mail.words().list().first_where(word => word.has('@')) == "{from}@school.example"
    }
  })
}

test "a set's page has each writer's address at every stage, but not for a visitor"
    with scenarios, test_tabs {
  stage = Stage.all[each(0..Stage.all.size)]
  play(() => {
    room = room_with_four_pies()
    page = "/sets/{room.set_at(stage)}"
    addresses: List<Text> = ["ann@school.example", "bo@school.example"]
    expect room.ann.open_tab(page).texts(css(".address")) == addresses
    expect room.bo.open_tab(page).texts(css(".address")) == addresses.reversed()
    if stage.is_with_editor {
      expect room.editor.open_tab(page).texts(css(".address")) == addresses
    }

    visitor = open_tab(page)
    visitor.click("Create an account")
    expect visitor.is_visible("Other writers will see this address.")
    expect not visitor.received_text().contains("@school.example")
  })
}

fn shows_whole(tab: BrowserTab, address: Str) -> Bool {
  tab.texts(css(".address")).has(address)
    and not tab.overflows_horizontally(css("html, .address, :has(> .address)"))
    and tab.bounding_boxes(css(".address")).all(box => box.x >= 0.0 and box.x + box.width <= 320.0)
}

test "the longest address fits on a phone, even beside the longest name" with scenarios, test_tabs {
  browser_only()
  play(() => {
    room = room_with_four_pies()
    domain = "{"m".repeat(63)}.{"m".repeat(63)}.{"m".repeat(53)}.example"
    address = "{"w".repeat(64)}@{domain}"
    room.editor.send(Server.people.add_domain(domain))
    eve = joined_as("W".repeat(100), address)
    add_answers(eve, room.theme, ["aaaaaaaa", "bbbbbbbbb"])
    tab = room.ann.open_tab("/themes/{room.theme}")
    tab.resize(320, 640)
    expect shows_whole(tab, address)
    tab.click(css(".matches li:last-child a"))
    expect shows_whole(tab, address)
    tab.click("Send invitation")
    expect shows_whole(tab, address)
  })
}
