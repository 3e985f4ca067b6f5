// What differs between a set and the version of it that an editor last sent back.
import ../../src/answers { Words }
import ../../src/sets { ShownAnswer, ShownSet }
import ./squares { SetEntry }

data NewClue { key id: Text, was: Words, now: Words }
data Differences { came_in: List<ShownAnswer>, went_out: List<ShownAnswer>, clues: List<NewClue> }

fn differences(earlier: [ShownAnswer], later: [ShownAnswer]) -> Differences {
  Differences {
    came_in: later.filter(answer => same_in(earlier, answer) is none),
    went_out: earlier.filter(answer => same_in(later, answer) is none),
    clues: later.filter_map(answer => new_clue(try same_in(earlier, answer), answer)),
  }
}

// An answer's id changes with its clue, so this goes by its writer and its spelling.
fn same_in(answers: [ShownAnswer], answer: ShownAnswer) -> ShownAnswer? {
  answers.first_where(
    it => it.is_yellow == answer.is_yellow and it.words?.text == answer.words?.text
  )
}

fn new_clue(earlier: ShownAnswer, later: ShownAnswer) -> NewClue? {
  (was, now) = (try earlier.words, try later.words)
  if was.clue == now.clue { return none }
  NewClue { id: later.id, was, now }
}

pub view Changes(set: ShownSet) {
  Differences { came_in, went_out, clues } =
    differences(set.earlier_answers, set.pairs.flat_map(pair => [pair.first, pair.second]))

  <section class="stack changes">
    <h2>"Since it was sent back"</h2>
    if came_in.is_empty() and went_out.is_empty() and clues.is_empty() {
      <p class="muted">"Nothing has changed."</p>
    }
    <Answers title="Came in" answers={came_in} class="came-in"/>
    <Answers title="Went out" answers={went_out} class="went-out"/>
    if not clues.is_empty() {
      <div class="new-clues">
        <h3 class="kicker">"Changed clues"</h3>
        for clue in clues {
          <p>
            <b>{clue.now.text}</b> ": " <del>{or_no_clue(clue.was.clue)}</del> " became "
            <ins>{or_no_clue(clue.now.clue)}</ins>
          </p>
        }
      </div>
    }
  </section>
}

fn or_no_clue(clue: Str) -> Text {
  if clue.is_blank() { "no clue" } else { "“{clue}”" }
}

view Answers(title: Str, answers: List<ShownAnswer>, ...div) {
  if not answers.is_empty() {
    <div ...>
      <h3 class="kicker">{title}</h3>
      for answer in answers { <SetEntry answer={answer}/> }
    </div>
  }
}
