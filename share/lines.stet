// A name, a clue and a theme's title each belong on one line, since a mail and "Copy as text" are
// read a line at a time.

pub fn is_one_line(text: Str) -> Bool {
  // The rules and the code share this test, so only its claim would notice a slip in it.
  claim result
    == every code in utf8_chars(text) { code is not (0xa..=0xd | 0x85 | 0x2028 | 0x2029) }

  not text.char_list().any(is_line_break)
}

// An earlier release saved text with line breaks, and each of those comes out as a space.
pub fn on_one_line(text: Str) -> Text {
  claim is_one_line(result)
  claim if is_one_line(text) { result == text }

  var line = ""
  for c in text.chars {
    invariant if is_one_line(text) { line.bytes + _rest.bytes == text.bytes }

    line.push_char(if is_line_break(c) { ' ' } else { c })
  }

  line
}

// Plain text that has just these lines, whatever is in them.
pub fn text_of(lines: [Text]) -> Text { lines.map(line => on_one_line(line)).join("\n") }

fn is_line_break(c: Char) -> Bool { c is '\n'..='\r' | '\u{85}' | '\u{2028}' | '\u{2029}' }
