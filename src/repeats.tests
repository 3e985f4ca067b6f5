import test_tabs { BrowserTab, browser_only, css }
import server/scenarios { TestClient, becomes_true, kill, start }
import ./invitations
import ./main { play }
import ./people
import ./scenes/accounts { invited, rename_to, signed_in }
import ./scenes/newsroom { Couple, Newsroom, room_with_four_pies }
import ./scenes/steps { add_answers, leave, post_theme, stage_of, swap_typed }
import ./sets

const by_ann_and_bo = "Already accepted, in the set by Ann Lee and Bo Park"
const by_eve_and_flo = "Already accepted, in the set by Eve Ito and Flo Ray"

// Cy has one of Ann's answers.
fn cy_and_di(room: Newsroom) -> Couple {
  room.rivals(["APPLE-PIE", "Quince pie"], ["Lemon pie", "Banana pie"])
}

// Eve has one of Di's.
fn eve_and_flo(room: Newsroom) -> Couple {
  eve = room.writer("Eve Ito", ["Mince pie", "Banana pie"])
  room.couple(eve, room.writer("Flo Ray", ["Peach pie", "Turtle pie"]))
}

// Each marked answer in the list of pairs, with its mark. It checks that the page has no others.
fn marks(tab: BrowserTab) -> List<(Text, Text)> {
  answers = tab.texts(css(".pair .entry:has(> .repeat) .caption"))
  texts = tab.texts(css(".repeat"))
  expect tab.count(css(".pair")) >= 2 and answers.size == texts.size
  expect tab.screen().split_text("Already accepted").list().size == texts.size + 1
  List.filled_by(texts.size, at => (answers[at], texts[at]))
}

// The badges on the desk, from its top.
fn badges(editor: TestClient) -> List<Text> { editor.open_tab("/desk").texts(css("tbody .badge")) }

test "an editor sees which answer is already accepted, and in which set" with scenarios, test_tabs {
  play(() => {
    room = room_with_four_pies()
    (first, waiting) = (room.accepted_set(), cy_and_di(room).submission())
    tab = room.editor.open_tab("/desk/{waiting}")
    expect marks(tab) == [("APPLE-PIE", by_ann_and_bo)]
    expect badges(room.editor) == ["Waiting", "1 repeat", "Accepted"]
    expect room.decide(waiting, :accept) fails e
      and e.message
        == "One of these answers is already in an accepted set on this theme, by Ann Lee and Bo Park."

    tab.click(by_ann_and_bo)
    expect tab.address() == "/desk/{first}" and tab.texts(css("h1")) == ["Ann Lee and Bo Park"]
    expect marks(tab).is_empty()
  })
}

test "a mark keeps the signed names through a restart, and isn't copied" with scenarios, test_tabs {
  play(() => {
    room = room_with_four_pies()
    (_, waiting) = (room.accepted_set(), cy_and_di(room).submission())
    rename_to(room.bo, "Robert Park")
    kill()
    start([])

    tab = room.editor.open_tab("/desk/{waiting}")
    expect marks(tab) == [("APPLE-PIE", by_ann_and_bo)]
    tab.click("Copy as text")
    expect tab.copied() == """
      Desserts, by Cy Diaz and Di Wu

      QUINCEPIE (9)
      BANANAPIE (9)

      APPLEPIE (8)
      LEMONPIE (8)
      """
  })
}

test "each mark names its own accepted set" with scenarios, test_tabs {
  play(() => {
    room = room_with_four_pies()
    (_, waiting) = (room.accepted_set(), cy_and_di(room).submission())
    second = eve_and_flo(room).accepted_set()
    tab = room.editor.open_tab("/desk/{waiting}")
    expect marks(tab) == [("Banana pie", by_eve_and_flo), ("APPLE-PIE", by_ann_and_bo)]
    expect badges(room.editor) == ["Waiting", "2 repeats", "Accepted", "Accepted"]
    tab.click(by_eve_and_flo)
    expect tab.address() == "/desk/{second}"
  })
}

test "a waiting set causes no mark until it's accepted, which an open page then shows"
    with scenarios, test_tabs {
  play(() => {
    room = room_with_four_pies()
    ids = [room.submission(), cy_and_di(room).submission()]
    (first, second) =
      (room.editor.open_tab("/desk/{ids[0]}"), room.editor.open_tab("/desk/{ids[1]}"))
    expect marks(first).is_empty() and marks(second).is_empty()
    desk_tab = room.editor.open_tab("/desk")
    expect desk_tab.texts(css("tbody .badge")) == ["Waiting", "Waiting"]

    first.click("Accept set")
    first.click("Accept it")
    expect becomes_true(15s, () => marks(second) == [("APPLE-PIE", by_ann_and_bo)])
    expect becomes_true(15s, () => desk_tab.is_visible("1 repeat"))

    // The mark hasn't made the page stale.
    second.click("Pass")
    second.click("Pass on it")
    expect stage_of(room.editor, ids[1]) is :passed and marks(second).is_empty()
  })
}

test "a set that was passed on, or accepted on another theme, causes no mark"
    with scenarios, test_tabs {
  is_passed = each(true, false)
  play(() => {
    room = room_with_four_pies()
    if is_passed {
      room.decide(room.submission(), :pass)
    } else {
      pies = Newsroom { ..room, theme: post_theme(room.editor, "Pies") }
      add_answers(room.ann, pies.theme, ["Apple pie", "Cherry pie"])
      add_answers(room.bo, pies.theme, ["Pecan pie", "Humble pie"])
      _ = pies.accepted_set()
    }

    waiting = cy_and_di(room).submission()
    expect marks(room.editor.open_tab("/desk/{waiting}")).is_empty()
    expect badges(room.editor) == ["Waiting", if is_passed { "Passed" } else { "Accepted" }]
    room.decide(waiting, :accept)
  })
}

test "a set that's sent back keeps its mark until it returns without that answer"
    with scenarios, test_tabs {
  play(() => {
    room = room_with_four_pies()
    (_, rivals) = (room.accepted_set(), cy_and_di(room))
    id = rivals.submission()
    room.send_back(id)
    expect marks(room.editor.open_tab("/desk/{id}")) == [("APPLE-PIE", by_ann_and_bo)]
    expect badges(room.editor) == ["Sent back", "Accepted"]

    swap_typed(rivals.inviter, id, "APPLE-PIE", "Peach pie")
    expect marks(room.editor.open_tab("/desk/{id}")) == [("APPLE-PIE", by_ann_and_bo)]

    rivals.sign_both(id)
    tab = room.editor.open_tab("/desk/{id}")
    expect tab.texts(css(".went-out .caption")) == ["APPLE-PIE"] and marks(tab).is_empty()
    tab.click("Accept set")
    tab.click("Accept it")
    expect tab.is_visible("Accepted for the paper")
  })
}

test "a repeat that's swapped in is marked once the set returns, but not among the changes"
    with scenarios, test_tabs {
  play(() => {
    room = room_with_four_pies()
    (_, others) = (room.accepted_set(), eve_and_flo(room))
    id = others.submission()
    room.send_back(id)
    swap_typed(others.inviter, id, "Mince pie", "Pécan pie")
    expect marks(room.editor.open_tab("/desk/{id}")).is_empty()

    others.sign_both(id)
    tab = room.editor.open_tab("/desk/{id}")
    expect tab.texts(css(".came-in .caption")) == ["Pécan pie"]
    expect marks(tab) == [("Pécan pie", by_ann_and_bo)]
  })
}

test "a set has no marks once it's passed on" with scenarios, test_tabs {
  play(() => {
    room = room_with_four_pies()
    (_, waiting) = (room.accepted_set(), cy_and_di(room).submission())
    room.decide(waiting, :pass)
    expect marks(room.editor.open_tab("/desk/{waiting}")).is_empty()
    expect badges(room.editor) == ["Passed", "Accepted"]
  })
}

test "the desk counts each waiting set's repeats on its own theme" with scenarios, test_tabs {
  play(() => {
    room = room_with_four_pies()
    (_, rivals) = (room.accepted_set(), cy_and_di(room))
    pies = Newsroom { ..room, theme: post_theme(room.editor, "Pies") }
    for it in [pies, room] {
      add_answers(it.ann, it.theme, ["Pecan pie", "Humble pie"])
      add_answers(it.bo, it.theme, ["Apple pie", "Cherry pie"])
    }

    _ = (rivals.submission(), pies.submission(), room.submission())
    expect badges(room.editor)
      == ["Waiting", "1 repeat", "Waiting", "Waiting", "4 repeats", "Accepted"]
  })
}

test "a mark fits on a phone, even with the longest names" with scenarios, test_tabs {
  browser_only()
  play(() => {
    room = room_with_four_pies()
    for it in [room.ann, room.bo] { rename_to(it, "W".repeat(100)) }
    (_, waiting) = (room.accepted_set(), cy_and_di(room).submission())
    tab = room.editor.open_tab("/desk/{waiting}")
    tab.resize(320, 640)
    expect tab.count(css(".repeat")) == 1 and not tab.overflows_horizontally(css("html, .repeat"))
    expect tab.bounding_boxes(css(".repeat")).all(box => box.x + box.width <= 320.0)
  })
}

// ## Who sees a mark

test "writers aren't shown that someone else's accepted set has their answer"
    with scenarios, test_tabs {
  play(() => {
    room = room_with_four_pies()
    (first, rivals) = (room.accepted_set(), cy_and_di(room))
    id = rivals.submission()
    for _ in 0..2 {
      for it in [rivals.inviter, rivals.invitee] {
        tab = it.open_tab("/desk/{id}")
        expect marks(tab).is_empty()
        expect not tab.received_text().contains(first)
          and not tab.received_text().contains("Ann Lee")
      }

      if stage_of(room.editor, id) is :submitted { room.send_back(id) }
    }
  })
}

// Ann has "Pecan pie" from her accepted set, and Cy has "APPLE-PIE".
test "a writer sees marks for their own accepted set, but none on an answer that's hidden"
    with scenarios, test_tabs {
  play(() => {
    room = room_with_four_pies()
    (first, cy) = (room.accepted_set(), cy_and_di(room).inviter)
    add_answers(room.ann, room.theme, ["Pecan pie", "Turtle pie"])
    id = room.invite(room.ann, "Cy Diaz")
    tab = room.ann.open_tab("/sets/{id}")
    expect marks(tab) == [("Pecan pie", by_ann_and_bo)]
    expect room.ann.send(Server.sets.one(id)).repeats.size == 1

    cy.send(Server.invitations.accept(id))
    expect becomes_true(15s, () => marks(tab).size == 2)
    expect marks(tab) == [("Pecan pie", by_ann_and_bo), ("APPLE-PIE", by_ann_and_bo)]
    expect marks(cy.open_tab("/sets/{id}")).is_empty()
    expect tab.attribute(css(".entry:last-child > .repeat"), "href") == "/sets/{first}"

    leave(cy, id)
    expect becomes_true(15s, () => marks(tab).is_empty())
  })
}

test "an editor who writes sees marks on what they can read, until they're demoted"
    with scenarios, test_tabs {
  play(() => {
    room = room_with_four_pies()
    (_, (ed, ed_id)) = (room.accepted_set(), invited("ed", :editor))
    cy = cy_and_di(room).inviter
    add_answers(ed, room.theme, ["Mince pie", "Turtle pie"])
    id = room.invite(ed, "Cy Diaz")
    expect ed.send(Server.sets.one(id)).repeats.is_empty()

    cy.send(Server.invitations.accept(id))
    room.couple(ed, cy).sign_both(id)
    expect marks(ed.open_tab("/sets/{id}")) == [("APPLE-PIE", by_ann_and_bo)]
    expect badges(ed) == ["Waiting", "1 repeat", "Accepted"]

    room.editor.send(Server.people.set_role(ed_id, :writer))
    expect signed_in("ed").send(Server.sets.one(id)).repeats.is_empty()
  })
}
