// A name, a clue and a theme's title each belong on one line, since a mail and "Copy as text" are
// read a line at a time.

pub fn is_one_line(text: Str) -> Bool {
  // The rules and the code share this test, so only its claim would notice a slip in it.
  claim result == every code in utf8_chars(text) {
    code is not (0xa..=0xd | 0x85 | 0x2028 | 0x2029)
  }

  not text.char_list().any(is_line_break)
}

fn is_line_break(c: Char) -> Bool { c is '\n'..='\r' | '\u{85}' | '\u{2028}' | '\u{2029}' }
