// One set, as its two writers and the editors see it.
import calls
import icons { Icon }
import widgets/dialog
import widgets/toasts
import ../../share/credits { Byline }
import ../../share/letters { letters_in }
import ../../share/lines
import ../../share/names { on_screen, plain }
import ../../src/drafts
import ../../src/messages { ShownMessage }
import ../../src/repeats { Source }
import ../../src/sets { ShownPair, ShownSet }
import ./changes { Changes }
import ./conversation { Conversation }
import ./grid_sketch { GridSketch }
import ./layout { Address, BackLink, Shell }
import ./next_step { NextStep }
import ./revising { ReviseButtons }
import ./squares { Legend, SetEntry }

view SetScreen(id: Text) at "/sets/{id}" in Shell {
  live set = await Server.sets.one(id)
  live messages = await Server.messages.list(id)

  <SetPage set={@set} messages={@messages}/>
}

// An editor's way in, which keeps them in the desk's part of the app.
view SubmissionScreen(id: Text) at "/desk/{id}" in Shell {
  live set = await Server.sets.one(id)
  live messages = await Server.messages.list(id)

  <SetPage set={@set} messages={@messages}/>
}

view SetPage(set: ShownSet, messages: List<ShownMessage>) {
  byline = Byline { first: set.yellow.name, second: set.blue.name }

  <title>{byline.credit(set.theme_title, on_screen)}</title>
  <header>
    <div class="stack headline">
      <BackLink href="/themes/{set.theme_id}">{set.theme_title}</BackLink>
      <h1>{byline.for_screen()}</h1>
      <ul class="writers">
        for at, writer in [set.yellow, set.blue] key at {
          <li><b>{on_screen(writer.name)}</b><Address address={writer.address}/></li>
        }
      </ul>
    </div>
    if as_text(set, byline) is some(text) {
      <button on.click={await copy_to_clipboard(text)}>
        <Icon name={icons.clipboard}/>"Copy as text"
      </button>
    }
  </header>
  <NextStep set={set}/>
  <div class="workspace">
    <div class="stack side-column">
      if not set.earlier_answers.is_empty() { <Changes set={set}/> }
      <Pairs set={set}/>
      <Conversation set={set} messages={messages}/>
    </div>
    <GridSketch pairs={set.pairs}/>
  </div>
}

// The set as it would be pasted into a program that builds grids, or none while any of it is
// hidden.
fn as_text(set: ShownSet, byline: Byline) -> Text? {
  var all: List<Text> = [byline.credit(set.theme_title, plain)]
  for pair in set.pairs {
    all.push("")
    for answer in [pair.first, pair.second] {
      words = try answer.words
      clue = if words.clue.is_blank() { "" } else { " {words.clue}" }
      all.push("{letters_in(words.text)} ({answer.length}){clue}")
    }
  }

  lines.text_of(all)
}

fn copy_to_clipboard(text: Str) {
  if await Clipboard.write(text) {
    toasts.show("Copied", kind: :success)
  } else {
    toasts.show("Your browser didn't allow that.", kind: :error)
  }
}

view Pairs(set: ShownSet) {
  <section class="stack">
    <hgroup>
      <h2>"{set.pairs.size} pairs"</h2>
      <Legend yellow={on_screen(set.yellow.name)} blue={on_screen(set.blue.name)}/>
    </hgroup>
    <ul class="list" tabindex="-1">
      for pair in set.pairs key row_key(pair) { <PairRow pair={pair} set={set}/> }
    </ul>
  </section>
}

// A row goes by the writer's own answer, so that a partner's swap doesn't close a form that's open.
fn row_key(pair: ShownPair) -> Text {
  if pair.first.is_yellow { pair.first.id } else { pair.second.id }
}

view PairRow(pair: ShownPair, set: ShownSet) {
  live dropping = calls.deciding_on(set.terms)

  fn drop_pair() {
    detail = "Its answers will be free again, and you'll both need to sign what's left."
    if await dialog.confirm(
      "Drop this pair?",
      detail: detail,
      accept: "Drop it",
      is_destructive: true,
    ) {
      await Server.drafts.drop_pair(@dropping.seen, pair.first.id)
    }
  }

  <li class="answer pair">
    <b class="length">"{pair.first.length}"</b>
    <div class="entry both">
      for answer in [pair.first, pair.second] {
        <div class="entry">
          <SetEntry answer={answer}/>
          if set.repeats.first_where(it => it.answer_id == answer.id) is some(repeat) {
            <RepeatMark source={repeat.source} is_at_desk={set.side is :editor}/>
          }
          if answer.is_yellow and set.moves.has(:revise) {
            <ReviseButtons set={set} answer={answer}/>
          }
        </div>
      }
    </div>
    if pair.may_drop {
      <button
        class="small"
        aria-label="Drop the pair with {pair.first.words?.text else ""}"
        on.click={await drop_pair()}
      >
        "Drop"
      </button>
    }
  </li>
}

view RepeatMark(source: Source, is_at_desk: Bool) {
  <a
    class="repeat alert danger"
    href={if is_at_desk { "/desk/{source.id}" } else { "/sets/{source.id}" }}
  >
    <Icon name={icons.triangle_alert}/>"Already accepted, in the set by {source.writers}"
  </a>
}
