// One set, as its two writers and the editors see it.
import calls
import icons { Icon }
import widgets/dialog
import ../../share/credits { Byline }
import ../../share/names { on_screen }
import ../../src/drafts
import ../../src/messages { ShownMessage }
import ../../src/repeats { Source }
import ../../src/sets { ShownPair, ShownSet }
import ./changes { Changes }
import ./conversation { Conversation }
import ./copy_as_text { CopyAsText }
import ./grid_sketch { GridSketch }
import ./layout { Address, BackLink, Shell }
import ./next_step { NextStep }
import ./revising { ReviseButtons }
import ./squares { Legend, SetEntry }

// A set has an address in two parts of the app. An editor's links use the desk's, so that the
// header goes on showing them where they are.
type Section = sets | desk

view SetScreen(_section: Section, id: Text) at "/{_section}/{id}" in Shell {
  live set = await Server.sets.one(id)
  live messages = await Server.messages.list(id)

  <SetPage set={@set} messages={@messages}/>
}

view SetPage(set: ShownSet, messages: List<ShownMessage>) {
  byline = Byline { first: set.yellow.name, second: set.blue.name }

  <title>{byline.credit(set.theme_title, on_screen)}</title>
  <header>
    <div class="stack headline">
      <BackLink href="/themes/{set.theme_id}">{set.theme_title}</BackLink>
      <h1>{byline.for_screen()}</h1>
      <ul class="writers">
        for at, writer in [set.yellow, set.blue] key at {
          <li><b>{on_screen(writer.name)}</b><Address address={writer.address}/></li>
        }
      </ul>
    </div>
    <CopyAsText set={set} byline={byline}/>
  </header>
  <NextStep set={set}/>
  <div class="workspace">
    <div class="stack side-column">
      if not set.earlier_answers.is_empty() { <Changes set={set}/> }
      <Pairs set={set}/>
      <Conversation set={set} messages={messages}/>
    </div>
    <GridSketch pairs={set.pairs}/>
  </div>
}

view Pairs(set: ShownSet) {
  <section class="stack">
    <hgroup>
      <h2>"{set.pairs.size} pairs"</h2>
      <Legend yellow={on_screen(set.yellow.name)} blue={on_screen(set.blue.name)}/>
    </hgroup>
    <ul class="list" tabindex="-1">
      for pair in set.pairs key row_key(pair) { <PairRow pair={pair} set={set}/> }
    </ul>
  </section>
}

// A row goes by the writer's own answer, so that a partner's swap doesn't close a form that's open.
fn row_key(pair: ShownPair) -> Text {
  if pair.first.is_yellow { pair.first.id } else { pair.second.id }
}

view PairRow(pair: ShownPair, set: ShownSet) {
  live dropping = calls.deciding_on(set.terms)

  fn drop_pair() {
    detail = "Its answers will be free again, and you'll both need to sign what's left."
    if await dialog.confirm(
      "Drop this pair?",
      detail: detail,
      accept: "Drop it",
      is_destructive: true,
    ) {
      await Server.drafts.drop_pair(@dropping.seen, pair.first.id)
    }
  }

  <li class="answer pair">
    <b class="length">"{pair.first.length}"</b>
    <div class="entry both">
      for answer in [pair.first, pair.second] {
        <div class="entry">
          <SetEntry answer={answer}/>
          if set.repeats.first_where(it => it.answer_id == answer.id) is some(repeat) {
            <RepeatMark source={repeat.source} is_at_desk={set.side is :editor}/>
          }
          if answer.is_yellow and set.moves.has(:revise) {
            <ReviseButtons set={set} answer={answer}/>
          }
        </div>
      }
    </div>
    if pair.may_drop {
      <button
        class="small"
        aria-label="Drop the pair with {pair.first.words?.text else ""}"
        on.click={await drop_pair()}
      >
        "Drop"
      </button>
    }
  </li>
}

view RepeatMark(source: Source, is_at_desk: Bool) {
  <a
    class="repeat alert danger"
    href={if is_at_desk { "/desk/{source.id}" } else { "/sets/{source.id}" }}
  >
    <Icon name={icons.triangle_alert}/>"Already accepted, in the set by {source.writers}"
  </a>
}
