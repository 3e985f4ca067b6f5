// How an answer is written into a grid. The page uses this to count as a writer types, and the
// server to count what it saves.
import unicode

// The shortest entry that a crossword allows, and the width of a Sunday grid.
pub const shortest = 3
pub const longest = 21

// Gives one capital for each square. Accents are dropped, as they are in a grid.
pub fn letters_in(answer: Str) -> Text {
  claim result.bytes == squares_in(answer)

  var letters = ""
  for c in answer.chars {
    invariant letters.bytes + squares_in(_rest) == squares_in(answer)

    if c is 'A'..='Z' | 'a'..='z' {
      letters.push_char(c.upper_ascii())
    } else if Int(c) >= 128 {
      letters.add(letters_beyond_ascii(c))
    }
  }

  letters
}

// Gives E for é, SS for ß, and nothing for a curly quote.
fn letters_beyond_ascii(c: Char) -> Text {
  var letters = ""
  for plain in plain_capitals("{c}").chars {
    if is_grid_letter(plain) { letters.push_char(plain) }
  }

  letters
}

// Says why this can't go in a grid, or gives none if it can.
pub fn problem_with(answer: Str) -> Text? {
  claim if result is none { shortest <= squares_in(answer).size <= longest }

  if problem_with_characters(answer) is some(problem) { return problem }
  length = letters_in(answer).size
  if length < shortest { return "An answer needs at least {shortest} letters." }
  if length > longest {
    return "That has {length} letters, and the widest grid holds {longest}."
  }

  none
}

// Skipping a digit or a foreign letter would give a length that the writer didn't mean.
pub fn problem_with_characters(answer: Str) -> Text? {
  for c in plain_capitals(answer).chars {
    if is_number(c) { return "Spell out numbers, since a grid holds only letters." }
    if is_foreign_letter(c) or is_letter_symbol(c) { return "Write {c} with the letters A to Z." }
  }

  none
}

// An accented letter becomes a plain one that's followed by its accent.
fn plain_capitals(answer: Str) -> Text { unicode.upper(unicode.nfd(answer)) }

fn is_grid_letter(c: Char) -> Bool { c is 'A'..='Z' }

fn is_number(c: Char) -> Bool {
  unicode.category(c) is :decimal_number | :letter_number | :other_number
}

// To Unicode, a letter in a circle or a square, such as Ⓜ, is a capital but not a letter.
fn is_foreign_letter(c: Char) -> Bool {
  (unicode.is_letter(c) or unicode.is_upper(c))
    and not is_grid_letter(c)
    and not is_like_an_apostrophe(c)
}

// These are only symbols to Unicode: letters in brackets, such as ⒫, and those that make up flags.
fn is_letter_symbol(c: Char) -> Bool {
  c is '\u{249c}'..='\u{24b5}' | '\u{1f110}'..='\u{1f12c}' | '\u{1f1e6}'..='\u{1f1ff}'
}

// These are letters to Unicode, though they're punctuation to a reader. A raised letter such as ᶜ
// is a modifier letter too, but it belongs to a script.
fn is_like_an_apostrophe(c: Char) -> Bool {
  unicode.category(c) is :modifier_letter and unicode.script(c) is :common
}

// ## What the claims mean

// Each character fills its squares by itself, whatever comes before or after it.
pub spec fn squares_in(answer: [u8]) -> [u8] {
  utf8_chars(answer).flat_map(code => squares_for(code))
}

spec fn squares_for(code: Int) -> [u8] {
  if 'A' <= code <= 'Z' { return [u8(code)] }
  if 'a' <= code <= 'z' { return [u8(code - 'a' + 'A')] }
  if code >= 128 and Char.of(code) is some(c) { letters_beyond_ascii(c).bytes } else { [] }
}

// No ASCII space or punctuation mark makes a difference, wherever it's put.
pub proof fn marks_are_ignored(before: Str, mark: Char, after: Str) {
  require Int(mark) < 128, mark is not ('A'..='Z' | 'a'..='z')

  claim squares_in("{before}{mark}{after}") == squares_in("{before}{after}")
}

// Each letter from A to Z fills one square with its capital, in whichever case it's typed.
pub proof fn each_letter_counts(before: Str, letter: Char, after: Str) {
  require letter is 'A'..='Z' | 'a'..='z'

  claim squares_in("{before}{letter}{after}")
    == squares_in(before) + [u8(Int(letter)).upper_ascii()] + squares_in(after)
}
