// One set, as its two writers and the editors see it.
import calls
import widgets/dialog
import ../../src/drafts
import ../../src/sets { ShownPair, ShownSet, Terms }
import ./layout { BackLink, Shell }
import ./next_step { NextStep }
import ./squares { Legend, SetEntry }

view SetScreen(id: Text) at "/sets/{id}" in Shell {
  live set = await Server.sets.one(id)
  live byline = "{@set.yellow.name} and {@set.blue.name}"

  <title>"{@set.theme_title}, by {@byline}"</title>
  <div class="stack headline">
    <BackLink href="/themes/{@set.theme_id}">{@set.theme_title}</BackLink>
    <h1>{@byline}</h1>
  </div>
  <NextStep set={@set}/>
  <div class="columns workspace">
    <Pairs set={@set}/>
  </div>
}

view Pairs(set: ShownSet) {
  <section class="stack">
    <hgroup>
      <h2>"{set.pairs.size} pairs"</h2>
      <Legend yellow={set.yellow.name} blue={set.blue.name}/>
    </hgroup>
    <ul class="list" tabindex="-1">
      for pair in set.pairs key pair.first.id { <PairRow pair={pair} terms={set.terms}/> }
    </ul>
  </section>
}

view PairRow(pair: ShownPair, terms: Terms) {
  live decision = calls.deciding_on(terms)

  fn drop_pair() {
    detail = "Its answers will be free again, and you'll both need to sign what's left."
    if await dialog.confirm(
      "Drop this pair?",
      detail: detail,
      accept: "Drop it",
      is_destructive: true,
    ) {
      await Server.drafts.drop_pair(@decision.seen, pair.first.id)
    }
  }

  <li class="answer pair">
    <b class="length">"{pair.first.length}"</b>
    <div class="entry both">
      <SetEntry answer={pair.first}/>
      <SetEntry answer={pair.second}/>
    </div>
    if pair.may_drop {
      <button
        class="ghost small"
        aria-label="Drop the pair with {pair.first.words?.text else ""}"
        on.click={await drop_pair()}
      >
        "Drop"
      </button>
    }
  </li>
}
