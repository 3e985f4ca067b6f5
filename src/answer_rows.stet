// How an answer is saved. It's split in two, so that the matcher never touches the words.
import server/store
import ../share/letters { letters_in, longest, shortest, squares_in }
import ./fingerprints { Fingerprint }
import ./pairing { Entry }

pub type AnswerText = Text
  where not it.is_blank() and it.char_count() <= 80, "Enter an answer of up to 80 characters."

pub type Clue = Text where it.char_count() <= 200, "Keep the clue to 200 characters."
pub type Length = Int where shortest <= it <= longest

// The secret half.
pub data Wording { text: AnswerText, clue: Clue }

// The half that the matcher reads. Identical answers have the same fingerprint, which never leaves
// the server. A removed answer keeps its row, since a past set may still show it.
//
// A clue that's changed in a draft makes a copy of the answer, which takes its place. So an id
// always stands for the same words and clue, and `copy_of` is the id that this one replaced.
pub data Answer {
  theme_id: Text,
  author_id: Text,
  length: Length,
  fingerprint: Fingerprint,
  is_removed: Bool = false,
  copy_of: Text? = none,
}

pub fn Answer.entry(self, id: Str) -> Entry {
  Entry { answer_id: id, author_id: @author_id, length: @length, fingerprint: @fingerprint }
}

// These two both make an answer's row and check it, so only their claims would notice a slip.
pub fn Wording.length(self) -> Int {
  claim result == squares_in(@text).size

  letters_in(@text).size
}

pub fn Wording.fingerprint(self) -> Fingerprint {
  claim result == Fingerprint.of(squares_in(@text))

  Fingerprint.of(letters_in(@text))
}

pub data AnswerIndexes {
  theme: store.Index<Text>,
  writer: store.Index<(Text, Text)>,          // by theme and author
  added: store.Index<(Text, Text)>,           // the same, including removed answers but not copies
  spelling: store.Index<(Text, Text, Text)>,  // by theme, author and fingerprint
}

pub AnswerIndexes is store.Indexes<Text, Answer> {
  fn add_keys(edit self, _id: Text, answer: Answer) {
    if answer.copy_of is none { @added.add((answer.theme_id, answer.author_id)) }
    if answer.is_removed { return }
    @writer.add((answer.theme_id, answer.author_id))
    @theme.add(answer.theme_id)
    @spelling.add_unique((answer.theme_id, answer.author_id, answer.fingerprint.index_key()))
  }
}
