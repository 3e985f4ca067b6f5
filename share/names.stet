// How a name is put among other words, so that it can't reorder them.
import ./lines { is_one_line, on_one_line }

// A name as it was saved. Whatever shows it has to put it through `on_screen` or `plain`.
pub type RawName = Text

// Words whose names have been through `on_screen`, so they're drawn as they are. It's distinct
// because a second pass would take out the isolates that the first put in.
pub type ScreenText = distinct Text

pub fn has_direction_control(name: Str) -> Bool {
  // The rules and the code share this test, so only its claim would notice a slip in it.
  claim result == any code in utf8_chars(name) { code is 0x202a..=0x202e | 0x2066..=0x2069 }

  name.char_list().any(is_direction_control)
}

// The name without what an earlier release let it have. This is for a mail, "Copy as text", an
// avatar or a field.
pub fn plain(name: Str) -> Text {
  claim is_one_line(result) and not has_direction_control(result)

  var kept = ""
  for c in on_one_line(name).chars {
    if not is_direction_control(c) { kept.push_char(c) }
  }

  kept
}

// The name as it's drawn. One that reads from right to left would take the numbers and names beside
// it along, so it goes between Unicode's invisible isolates. Unlike <bdi>, those work in a window's
// title, a question and a refusal too.
pub fn on_screen(name: Str) -> Text {
  var text = plain(name)
  if not text.char_list().any(may_read_leftwards) { return text }

  // These aren't line breaks, but they end a paragraph, and any isolate with it.
  for separator in ["\u{1c}", "\u{1d}", "\u{1e}"] { text = text.replace(separator, " ") }
  "\u{2068}{text}\u{2069}"
}

// The blocks that Unicode keeps for right-to-left scripts, and its right-to-left mark.
table may_read_leftwards(c: Char) -> Bool {
  '\u{590}'..='\u{8ff}' or '\u{200f}' => true
  '\u{fb1d}'..='\u{fdff}' or '\u{fe70}'..='\u{feff}' => true
  '\u{10800}'..='\u{10fff}' or '\u{1e800}'..='\u{1efff}' => true
  else                                => false
}

fn is_direction_control(c: Char) -> Bool { c is '\u{202a}'..='\u{202e}' | '\u{2066}'..='\u{2069}' }
