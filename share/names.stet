// How a name is put among other words, so that it can't reorder them.

pub fn has_direction_control(name: Str) -> Bool {
  // The rules and the code share this test, so only its claim would notice a slip in it.
  claim result == any code in utf8_chars(name) { code is 0x202a..=0x202e | 0x2066..=0x2069 }

  name.char_list().any(is_direction_control)
}

fn is_direction_control(c: Char) -> Bool { c is '\u{202a}'..='\u{202e}' | '\u{2066}'..='\u{2069}' }
