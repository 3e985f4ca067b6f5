import test_tabs { css }
import server/scenarios { becomes_true }
import ./answers
import ./main { play }
import ./scenes/newsroom { room_with_leftovers }
import ./scenes/steps { add_answers, answer_id, post_theme }

test "a writer sees their matches, the best first, and none of their words"
    with scenarios, test_tabs {
  play(() => {
    room = room_with_leftovers()
    _ = room.writer("Cy", ["Mere trifle", "Sweet tooth", "Fudge it up", "Hot fudge"])
    _ = room.writer("Di", ["Plum pudding"])
    tab = room.ann.open_tab("/themes/{room.theme}")
    expect tab.texts(css(".matches .entry > span:first-child")) == ["Cy · 3 pairs", "Bo · 2 pairs"]
    expect tab.texts(css(".matches .domino > span")).join(" ") == "10 10 9 9 8 8 11 11 9 9"
    expect tab.texts(css(".matches .yellow")) == ["9", "8", "11", "9"]
    expect not tab.received_text().lower_ascii().contains("cookie")
  })
}

test "an identical answer doesn't make a pair, however it's typed" with scenarios {
  play(() => {
    room = room_with_leftovers()
    cy = room.writer("Cy", ["PIECE-OF-CAKE!", "Hot fudge"])
    expect room.matches_of(cy).is_empty() and room.matches_of(room.ann) == ["Bo"]
  })
}

test "answers to another theme, and removed ones, aren't matched" with scenarios {
  play(() => {
    room = room_with_leftovers()
    add_answers(room.bo, post_theme(room.editor, "Birds"), ["Early bird", "Night owl"])
    room.bo.send(Server.answers.remove(answer_id(room.bo, room.theme, "Humble pie")))
    expect room.matches_of(room.ann).is_empty() and room.matches_of(room.bo).is_empty()
  })
}

test "a writer is told which length to add, and the match then appears for both"
    with scenarios, test_tabs {
  play(() => {
    room = room_with_leftovers()
    add_answers(room.ann, room.theme, ["Mere trifle"])
    cy = room.writer("Cy", ["Plum pudding"]).open_tab("/themes/{room.theme}")
    bo = room.bo.open_tab("/themes/{room.theme}")
    expect cy.texts(css(".hints li")) == [
      "Add one of 9 letters to match with Ann and Bo.",
      "Add one of 8 or 10 letters to match with Ann.",
      "Add one of 12 letters to match with Bo.",
    ]

    cy.type("Answer", "That's a trifle")
    cy.click("Add answer")
    expect cy.texts(css(".matches b")) == ["Bo"]
    expect becomes_true(15s, () => bo.texts(css(".matches b")) == ["Ann", "Cy"])
  })
}

test "a hint names a few writers, and counts the rest" with scenarios, test_tabs {
  play(() => {
    room = room_with_leftovers()
    for name in ["Cy", "Di", "Ed", "Flo", "Gus"] { _ = room.writer(name, ["Hot fudge"]) }
    expect room.ann.open_tab("/themes/{room.theme}").texts(css(".hints li"))
      == ["Add one of 9 or 11 letters to match with Cy, Di, and 3 others."]
  })
}

test "the chart counts a writer's answers apart from everyone else's" with scenarios, test_tabs {
  play(() => {
    room = room_with_leftovers()
    _ = room.writer("Cy", ["Plum pudding", "Baked Alaska"])
    tab = room.ann.open_tab("/themes/{room.theme}")
    expect tab.texts(css(".length-chart small")) == ["1", "2", "4", "1"]
    eleven = ".length-chart li:nth-child(9)"
    expect tab.attribute(css(eleven), "aria-label") == "11 letters: 1 yours, 3 by others"
    expect (tab.attribute(css("{eleven} .bar-blue"), "style") else "").contains("60px")
    expect (tab.attribute(css("{eleven} .bar-yellow"), "style") else "").contains("20px")
  })
}

test "a theme's card counts its writers, and your own answers and matches"
    with scenarios, test_tabs {
  play(() => {
    room = room_with_leftovers()
    _ = room.writer("Cy", ["Plum pudding"])
    _ = post_theme(room.editor, "Birds", open_for: 200h)
    expect room.ann.open_tab("/").texts(css(".theme-card footer > *"))
      == ["3 writers · 3 answers of yours", "1 match", "No answers yet"]
  })
}
