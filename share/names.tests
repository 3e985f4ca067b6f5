import unicode

test "a name that reads from left to right is drawn as it was typed" {
  name = each("Ann Lee", "Zoë O’Neil-Ng", "李安", "Ольга 2")
  expect on_screen(name) == name
}

test "a name is isolated if it has anything that reads from right to left" {
  // Hebrew, Arabic digits, a presentation form, Adlam, Hanifi Rohingya, and two invisible marks.
  text = each("דוד", "١٢", "\u{fefb}", "\u{1e900}", "\u{10d00}", "\u{200f}", "\u{61c}")
  expect on_screen("Ann {text}") == "\u{2068}Ann {text}\u{2069}"
}

test "that covers every letter of the right-to-left scripts that are in use" {
  for code in 0..=0x10ffff {
    c = Char.of(u32(code)) else continue
    if unicode.script(c) is :hebrew | :arabic | :syriac | :thaana | :nko | :adlam
        | :hanifi_rohingya {
      expect may_read_leftwards(c)
    }
  }
}
