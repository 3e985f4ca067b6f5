// An answer, drawn as a row of crossword squares.
import icons { Icon }
import ../../share/letters { letters_in }
import ../../src/answers { Words }
import ../../src/partners { Outline }
import ../../src/sets { ShownAnswer }

// Each of a set's two writers has a color. A writer always sees their own answers in yellow.
pub type Color = yellow | blue

// The squares are blank if there's no `text`, as when only the length may be seen.
pub view Squares(length: Int, text: Str = "", color: Color = :yellow) {
  live letters = letters_in(text)

  <span
    class="squares squares-{color.name}"
    style.--length={length}
    role="img"
    aria-label={
      if text.is_empty() {
        "A hidden answer of {length} letters"
      } else {
        "{text}, {length} letters"
      }
    }
  >
    for at in 0..length {
      <span>
        if @letters.get(at) is some(letter) { "{Char(letter)}" }
      </span>
    }
  </span>
}

// Goes under the squares, which don't show where the words break.
pub view Caption(words: Words) {
  <small class="caption">
    {words.text}
    if not words.clue.is_blank() { " · " <i>{words.clue}</i> }
  </small>
}

// One answer in a set, in its writer's color.
pub view SetEntry(answer: ShownAnswer) {
  <span class="entry">
    <Squares
      length={answer.length}
      text={answer.words?.text else ""}
      color={if answer.is_yellow { :yellow } else { :blue }}
    />
    if answer.words is some(words) {
      <Caption words={words}/>
    } else {
      <small class="caption"><Icon name={icons.lock}/>"Hidden"</small>
    }
  </span>
}

pub view Legend(yellow: Str, blue: Str) {
  <p class="legend">
    <span class="key key-yellow">{yellow}</span>
    <span class="key key-blue">{blue}</span>
  </p>
}

// A set at a glance. Each pair is a domino, whose halves have their writers' colors.
pub view Dominoes(pairs: List<Outline>) {
  <span class="dominoes">
    for at, pair in pairs key at {
      <span class="domino" role="img" aria-label="A pair of {pair.length} letters">
        for half in 0..2 {
          <span class={if half < pair.yellow_count { "yellow" } else { "blue" }}>
            "{pair.length}"
          </span>
        }
      </span>
    }
  </span>
}
