// The button that copies a set, to be pasted into a program that builds grids.
import icons { Icon }
import widgets/toasts
import ../../share/credits { Byline }
import ../../share/letters { letters_in }
import ../../share/lines
import ../../share/names { plain }
import ../../src/sets { ShownSet }

pub view CopyAsText(set: ShownSet, byline: Byline) {
  if as_text(set, byline) is some(text) {
    <button on.click={await copy_to_clipboard(text)}>
      <Icon name={icons.clipboard}/>"Copy as text"
    </button>
  }
}

// Gives none while any of the set is hidden.
fn as_text(set: ShownSet, byline: Byline) -> Text? {
  var all: List<Text> = [byline.credit(set.theme_title, plain)]
  for pair in set.pairs {
    all.push("")
    for answer in [pair.first, pair.second] {
      words = try answer.words
      clue = if words.clue.is_blank() { "" } else { " {words.clue}" }
      all.push("{letters_in(words.text)} ({answer.length}){clue}")
    }
  }

  lines.text_of(all)
}

fn copy_to_clipboard(text: Str) {
  if await Clipboard.write(text) {
    toasts.show("Copied", kind: :success)
  } else {
    toasts.show("Your browser didn't allow that.", kind: :error)
  }
}
