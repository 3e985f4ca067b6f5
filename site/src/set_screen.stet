// One set, as its two writers and the editors see it.
import ../../src/sets { ShownPair, ShownSet }
import ./layout { BackLink, Shell }
import ./next_step { NextStep }
import ./squares { Legend, SetEntry }

view SetScreen(id: Text) at "/sets/{id}" in Shell {
  live set = await Server.sets.one(id)
  live byline = "{@set.yellow.name} and {@set.blue.name}"

  <title>"{@set.theme_title}, by {@byline}"</title>
  <div class="stack headline">
    <BackLink href="/themes/{@set.theme_id}">{@set.theme_title}</BackLink>
    <h1>{@byline}</h1>
  </div>
  <NextStep set={@set}/>
  <div class="columns workspace">
    <Pairs set={@set}/>
  </div>
}

view Pairs(set: ShownSet) {
  <section class="stack">
    <hgroup>
      <h2>"{set.pairs.size} pairs"</h2>
      <Legend yellow={set.yellow.name} blue={set.blue.name}/>
    </hgroup>
    <ul class="list">
      for pair in set.pairs key pair.first.id { <PairRow pair={pair}/> }
    </ul>
  </section>
}

view PairRow(pair: ShownPair) {
  <li class="answer pair">
    <b class="length">"{pair.first.length}"</b>
    <div class="entry both">
      <SetEntry answer={pair.first}/>
      <SetEntry answer={pair.second}/>
    </div>
  </li>
}
