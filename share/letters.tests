test "spaces, punctuation, case and accents make no difference" {
  expect letters_in("piece of cake") == "PIECEOFCAKE"
  expect letters_in("  That's a wrap, folks! ") == "THATSAWRAPFOLKS"
  expect letters_in("Rock ’n’ roll — R&B…") == "ROCKNROLLRB"
  expect letters_in(each("Crème brûlée", "cre\u{300}me\u{a0}bru\u{302}le\u{301}e")) == "CREMEBRULEE"
  expect letters_in("Straße") == "STRASSE"
  expect letters_in("Hawaiʻi") == "HAWAII" and problem_with("Hawaiʻi") is none
}

test "no ASCII space or punctuation mark is counted or refused" {
  for mark in " \t!\"#$%&'()*+,-./:;<=>?@[\\]^_`\{|}~".chars {
    answer = "{mark}Az{mark}aZ{mark}"
    expect letters_in(answer) == "AZAZ" and problem_with(answer) is none
  }
}

test "any text gives only capitals, and counting those again changes nothing" (answer: Text) {
  letters = letters_in(answer)
  expect letters.bytes.all(byte => byte is 'A'..='Z')
  expect letters_in(letters) == letters
}

test "an answer has from 3 to 21 letters" {
  expect problem_with(each("", "?!...", "a b")) == "An answer needs at least 3 letters."
  expect problem_with(each("a-b-c", "a ".repeat(21))) is none
  expect problem_with("a".repeat(22)) == "That has 22 letters, and the widest grid holds 21."
}

test "what can't be written in a square is refused, and not skipped" {
  expect problem_with(each("Catch-22", "Half ½"))
    == "Spell out numbers, since a grid holds only letters."
  expect problem_with("smørrebrød") == "Write Ø with the letters A to Z."
  expect problem_with("MᶜFlurry") == "Write ᶜ with the letters A to Z."
  expect problem_with("Ⓜud pie") == "Write Ⓜ with the letters A to Z."
  expect problem_with("⒫ie tin") == "Write ⒫ with the letters A to Z."
}

// ## Beyond ASCII
// It's proved that each character is counted by itself, so trying each one covers every answer.

// Tries each character that Unicode has assigned, and gives those that break the rule.
fn characters_against(rule: fn(Char) -> Bool) -> List<Char> {
  var broken = List<Char>()
  for code in 0..=0x10ffff {
    c = Char.of(u32(code)) else continue
    if unicode.category(c) is :unassigned | :private_use { continue }
    if not rule(c) { broken.push(c) }
  }

  broken
}

fn is_refused(c: Char) -> Bool { problem_with("pie{c}") is not none }

test "no space, punctuation mark, symbol or accent is counted" {
  expect characters_against(c => unicode.is_letter(c) or letters_in("{c}") == "") == []
}

test "no space or punctuation mark is refused" {
  expect characters_against(c => {
    is_mark = unicode.is_punctuation_or_symbol(c) or unicode.trim("{c}") == ""
    not (is_mark and is_refused(c)) or is_alphabetic(c) or stands_for_a_letter(c)
  }) == []
}

// Unicode gives no script to the apostrophes and stress marks that it calls letters.
test "every letter of any script, and every number, is counted or refused" {
  expect characters_against(c => {
    is_written = unicode.is_digit(c) or (unicode.is_letter(c) and unicode.script(c) is not :common)
    not is_written or letters_in("{c}") != "" or is_refused(c)
  }) == []
}

// This list is wider than the letters, and the code doesn't read it.
const alphabetic = unicode.property_ranges("Alphabetic") else panic("Unicode has that property")

fn is_alphabetic(c: Char) -> Bool {
  alphabetic.chunks(2).any(range => range[0] <= Int(c) <= range[1])
}

test "all that's alphabetic is counted or refused, unless it's an accent or an apostrophe" {
  expect characters_against(c => {
    letters_in("{c}") != ""
      or is_refused(c)
      or unicode.mark_category(c) is not none
      or unicode.category(c) is :modifier_letter
      or not is_alphabetic(c)
  }) == []
}

const flag_letters =
  unicode.property_ranges("Regional_Indicator") else panic("Unicode has that property")

// Whether it's half of a flag, or Unicode spells it as one letter from A to Z, with or without
// brackets. The outlined capitals of old computers are left as punctuation (see NOTES.md).
fn stands_for_a_letter(c: Char) -> Bool {
  if c is '\u{1ccd6}'..='\u{1ccef}' { return false }
  spelled = unicode.nfkd("{c}")
  bare = unicode.trim_where(spelled, it => it is '(' | ')' | '〔' | '〕')
  (bare.size == 1 and bare[0] is 'A'..='Z' | 'a'..='z')
    or flag_letters[0] <= Int(c) <= flag_letters[1]
}

test "all that stands for a letter is counted or refused" {
  expect characters_against(
    c => not stands_for_a_letter(c) or letters_in("{c}") != "" or is_refused(c)
  ) == []
}

test "a letter counts the same in either case, unless it's refused" {
  expect characters_against(c => {
    is_refused(c)
      or [unicode.lower("{c}"), unicode.upper("{c}")].all(it => letters_in(it) == letters_in("{c}"))
  }) == []
}

// Saved lengths and fingerprints were first worked out in this way, and have to stay as they are.
fn letters_of_whole_text(answer: Str) -> Text {
  unicode.upper(unicode.nfd(answer)).bytes.filter(byte => byte is 'A'..='Z').utf8_lossy()
}

test "taking a character at a time gives the same letters as taking the whole text" (answer: Text) {
  expect letters_in(answer) == letters_of_whole_text(answer)
}

test "so does each character between two others" {
  expect characters_against(c => letters_in("é{c}ß") == letters_of_whole_text("é{c}ß")) == []
}
