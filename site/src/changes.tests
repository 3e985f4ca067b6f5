fn shown(id: Str, text: Str, clue: Str = "", is_yellow: Bool = true) -> ShownAnswer {
  ShownAnswer { id, length: 8, is_yellow, words: Words { text, clue } }
}

test "a clue that was changed and changed back makes no difference" {
  found = differences([shown("1", "Apple pie", "Dessert")], [shown("2", "Apple pie", "Dessert")])
  expect found == Differences { came_in: [], went_out: [], clues: [] }
}

test "a clue that was written or cleared is a changed clue, and not a new answer" {
  (was, now) = each(("", "Dessert"), ("Dessert", ""))
  found = differences([shown("1", "Apple pie", was)], [shown("2", "Apple pie", now)])
  expect found.came_in.is_empty() and found.went_out.is_empty()
  expect found.clues.map(it => (it.was.clue, it.now.clue)) == [(was, now)]
}

test "another spelling, or the other writer's, is another answer" {
  earlier = shown("1", "Apple pie")
  later = each(shown("2", "A ppl epie"), shown("2", "Apple pie", is_yellow: false))
  found = differences([earlier], [later])
  expect found == Differences { came_in: [later], went_out: [earlier], clues: [] }
}
