// How an answer is written into a grid. The page uses this to count as a writer types, and the
// server to count what it saves.
import unicode

// The shortest entry that a crossword allows, and the width of a Sunday grid.
pub const shortest = 3
pub const longest = 21

// Gives one capital for each square. Accents are dropped, as they are in a grid.
pub fn letters_in(answer: Str) -> Text {
  var letters = ""
  for c in plain_capitals(answer).chars {
    if is_grid_letter(c) { letters.push_char(c) }
  }

  letters
}

// Says why this can't go in a grid, or gives none if it can.
pub fn problem_with(answer: Str) -> Text? {
  claim if result is none { shortest <= letters_in(answer).size <= longest }

  // Skipping a digit or a foreign letter would give a length that the writer didn't mean.
  for c in plain_capitals(answer).chars {
    if is_number(c) { return "Spell out numbers, since a grid holds only letters." }
    if is_foreign_letter(c) { return "Write {c} with the letters A to Z." }
  }

  length = letters_in(answer).size
  if length < shortest { return "An answer needs at least {shortest} letters." }
  if length > longest {
    return "That has {length} letters, and the widest grid holds {longest}."
  }

  none
}

// An accented letter becomes a plain one that's followed by its accent.
fn plain_capitals(answer: Str) -> Text { unicode.upper(unicode.nfd(answer)) }

fn is_grid_letter(c: Char) -> Bool { c is 'A'..='Z' }

fn is_number(c: Char) -> Bool {
  unicode.category(c) is :decimal_number | :letter_number | :other_number
}

// Some apostrophes are modifier letters to Unicode, though they're punctuation to a reader.
fn is_foreign_letter(c: Char) -> Bool {
  unicode.is_letter(c) and not is_grid_letter(c) and unicode.category(c) is not :modifier_letter
}
