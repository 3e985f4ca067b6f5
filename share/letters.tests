test "spaces, punctuation, case and accents make no difference" {
  expect letters_in("piece of cake") == "PIECEOFCAKE"
  expect letters_in("  That's a wrap, folks! ") == "THATSAWRAPFOLKS"
  expect letters_in("Rock ’n’ roll — R&B…") == "ROCKNROLLRB"
  expect letters_in(each("Crème brûlée", "cre\u{300}me\u{a0}bru\u{302}le\u{301}e")) == "CREMEBRULEE"
  expect letters_in("Straße") == "STRASSE"
  expect letters_in("Hawaiʻi") == "HAWAII" and problem_with("Hawaiʻi") is none
}

test "no ASCII space or punctuation mark is counted or refused" {
  for mark in " \t!\"#$%&'()*+,-./:;<=>?@[\\]^_`\{|}~".chars {
    answer = "{mark}Az{mark}aZ{mark}"
    expect letters_in(answer) == "AZAZ" and problem_with(answer) is none
  }
}

test "any text gives only capitals, and counting those again changes nothing" (answer: Text) {
  letters = letters_in(answer)
  expect letters.bytes.all(byte => byte is 'A'..='Z')
  expect letters_in(letters) == letters
}

test "an answer has from 3 to 21 letters" {
  expect problem_with(each("", "?!...", "a b")) == "An answer needs at least 3 letters."
  expect problem_with(each("a-b-c", "a ".repeat(21))) is none
  expect problem_with("a".repeat(22)) == "That has 22 letters, and the widest grid holds 21."
}

test "what can't be written in a square is refused, and not skipped" {
  expect problem_with(each("Catch-22", "Half ½"))
    == "Spell out numbers, since a grid holds only letters."
  expect problem_with("smørrebrød") == "Write Ø with the letters A to Z."
}
