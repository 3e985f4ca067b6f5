// How a set is credited to its two writers, on a screen, in a mail and in "Copy as text".
import ./names { RawName, ScreenText, on_screen }

pub data Byline { first: RawName, second: RawName }

// As in "Ann Lee and Bo Park".
pub fn Byline.for_screen(self) -> ScreenText { ScreenText(@joined(on_screen)) }

// As in "Desserts, by Ann Lee and Bo Park". `written` is `on_screen` or `plain`, from names.stet.
pub fn Byline.credit(self, theme_title: Str, written: fn(Str) -> Text) -> Text {
  "{theme_title}, by {@joined(written)}"
}

fn Byline.joined(self, written: fn(Str) -> Text) -> Text {
  "{written(@first)} and {written(@second)}"
}
