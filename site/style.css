@import "stet/look";

/* Ink on newsprint, with a highlighter for each partner: yellow for you, and blue for the other. */
@palette { color: #1f5fa8; gray: warm; buttons: ink }

:root {
  --radius: 4px;
  --font-heading: "Iowan Old Style", Charter, Georgia, "Times New Roman", serif;
  --ink: #1c1917;
  --mine: #ffe27a;
  --theirs: #b9dcff;
}

h1 { font-size: 2.1rem; line-height: 1.15 }
h2, h3 { font-family: var(--font-heading); font-size: 1.3rem }
h1, h2, h3, hgroup, dialog .alert, .brief, .headline, .legend, .matches .entry, .domains span { overflow-wrap: anywhere }

/* The frame */
.shell > header { border-bottom: 3px double var(--foreground) }
.brand { font-family: var(--font-heading); font-size: 1.1rem }
.logo { width: 1.6rem; height: 1.6rem; flex: none; stroke: var(--foreground); stroke-width: 1.2 }
.logo-mine { fill: var(--mine) }
.logo-theirs { fill: var(--theirs) }
.logo-block { fill: var(--ink) }
nav a { position: relative }
.count { min-width: 1.15rem; padding-inline: .25rem; border: 1px solid var(--ink); background: var(--mine); color: var(--ink); font-size: .7rem; font-weight: 700; line-height: 1.05rem; text-align: center }
.me { display: flex; align-items: center; gap: .5rem; color: inherit; text-decoration: none }
.me .wide-only { max-width: 11rem; overflow: hidden; text-overflow: ellipsis; white-space: nowrap }

/* What several screens use */
.kicker { color: var(--muted-foreground); font-size: .75rem; font-weight: 600; letter-spacing: .06em; text-transform: uppercase }
.brief { white-space: pre-line }
.headline { --gap: .4rem; flex: 1 1 20rem }
.address { display: flex; gap: .35em; min-width: 0; font-family: ui-monospace, monospace; font-size: .85rem; white-space: normal; overflow-wrap: anywhere }
.address svg { flex: none; width: 1em; height: 1lh; color: var(--muted-foreground) }
.form-card { max-width: 36rem }
.cards { display: grid; grid-template-columns: repeat(auto-fill, minmax(min(19rem, 100%), 1fr)); gap: 1rem; padding: 0; list-style: none }
.cards > li > * { margin-block: 0 }
.cards:empty { display: none }
.covers { color: inherit; text-decoration: none }
.covers::after { content: ""; position: absolute; inset: 0 }
.card:has(.covers:hover) { border-color: var(--foreground) }

/* Themes */
.standfirst { max-width: 44rem; font-family: var(--font-heading); font-size: 1.15rem }
.theme-card, .set-card { position: relative; display: flex; flex-direction: column; gap: .6rem; margin: 0 }
.theme-card > footer { justify-content: start; min-height: 2.2rem; margin-top: auto; padding-top: .5rem }
.theme-card h3 { font-size: 1.45rem }
.theme-card .brief { display: -webkit-box; overflow: hidden; -webkit-box-orient: vertical; -webkit-line-clamp: 3 }

.workspace { display: grid; grid-template-columns: repeat(auto-fit, minmax(min(26rem, 100%), 1fr)); align-items: start; gap: 2rem 2.5rem; margin-top: 2rem }
.workspace > * { min-width: 0 }

/* Answers */
.squares { container-type: inline-size; display: grid; grid-auto-flow: column; grid-auto-columns: minmax(0, 1.55rem); justify-content: start; padding: 1px 0 0 1px; print-color-adjust: exact }
.squares > span { display: grid; place-items: center; aspect-ratio: 1; min-height: 0; margin: -1px 0 0 -1px; border: 1px solid var(--ink); color: var(--ink); font-size: min(.85rem, 70cqw / var(--length)); font-weight: 700; line-height: 1 }
.squares-yellow > span { background: var(--mine) }
.squares-blue > span { background: var(--theirs) }
.entry { display: grid; flex: 1 1 0; gap: .25rem; min-width: 0 }
.caption svg { width: .9em; height: .9em; margin-inline-end: .3em; vertical-align: -.1em }
.caption { color: var(--muted-foreground); white-space: normal; overflow-wrap: anywhere }
.length { flex: none; width: 1.7rem; font-family: var(--font-heading); font-size: 1.25rem; line-height: 1.55rem; text-align: end }
.answer { flex-wrap: nowrap; align-items: start }
.row-buttons { display: flex; flex: none; margin-block: -.3rem }
.my-answers form { gap: .75rem; max-width: none }
.my-answers form > button { justify-self: start }
.letter-count { display: flex; align-items: center; gap: .6rem; min-height: 1.6rem; margin-block-start: -.4rem }
.letter-count .squares { flex: 1 }
.letter-count output { flex: none; font-weight: 600 }
.letter-count .problem { flex: 1 }
:has(> .field-error) + .letter-count .problem { display: none } /* The field now says the same. */

/* Partners */
.side-column.stack { --gap: 2rem }
.workspace section { --gap: .75rem; padding-top: .75rem; border-top: 2px solid var(--foreground) }
.list:empty { display: none }
.dominoes { display: flex; flex-wrap: wrap; gap: .4rem }
.domino { display: flex; border: 1px solid var(--ink); color: var(--ink); font-size: .8rem; font-weight: 700; print-color-adjust: exact }
.domino > span { width: 1.55rem; line-height: 1.45rem; text-align: center }
.domino > span + span { border-inline-start: 1px solid var(--ink) }
.yellow, .bar-yellow, .key-yellow::before { background: var(--mine) }
.blue, .bar-blue, .key-blue::before { background: var(--theirs) }
.legend { display: flex; flex-wrap: wrap; gap: .25rem 1rem }
.key::before { content: ""; display: inline-block; width: .8em; height: .8em; margin-inline-end: .4em; border: 1px solid var(--ink); vertical-align: -.05em }
.length-chart { display: flex; align-items: end; gap: 3px; padding: 0; list-style: none; font-size: .7rem; text-align: center }
.length-chart li { display: flex; flex: 1 1 0; flex-direction: column; min-width: 0; margin: 0 }
.length-chart small { color: var(--muted-foreground); font-size: inherit }
.bar { min-height: 2px; border: 1px solid var(--ink); border-bottom: 0 }
.tick { margin-inline: -1.5px; padding-top: .2rem; border-top: 1px solid var(--foreground); font-weight: 600 }

/* Sets */
.back { display: flex; align-items: center; align-self: start; gap: .3rem; text-decoration: none }
.back:hover { color: var(--foreground) }
.writers { display: flex; flex-wrap: wrap; gap: .4rem 2rem; padding: 0; list-style: none }
.writers li { margin: 0 }
.invite { max-width: 42rem }
.invite footer { align-items: center; justify-content: space-between }
.choices { display: grid; gap: .5rem; min-width: 0 }
.choice { display: flex; align-items: start; gap: .75rem; font-weight: normal }
.choice input { margin-top: .3rem }
.choice input:not(:checked) + .entry .squares { opacity: .45 }
.next-step { display: flex; flex-wrap: wrap; align-items: center; gap: 1rem 2rem; border-inline-start: 4px solid var(--foreground) }
.next-step blockquote { margin-top: .5rem; padding: .75rem 1rem; background: var(--muted); color: var(--foreground) }
.next-step blockquote p { margin: 0; font: italic 1.1rem/1.4 var(--font-heading) }
.set-card h3 { font-size: 1.25rem }
.partner { display: flex; align-items: center; gap: .5rem; overflow-wrap: anywhere }
.messages { display: grid; gap: .75rem }
.messages:empty { display: none }
.message { padding-inline-start: .75rem; border-inline-start: 4px solid var(--theirs); overflow-wrap: anywhere }
.message.mine { border-color: var(--mine) }
.sketch { width: 100%; max-width: 34rem; border: 2px solid var(--ink); background: #fff; fill: var(--ink); print-color-adjust: exact }
.sketch line { stroke: #8a847f; stroke-width: .03 }
.sketch text { font-size: .66px; font-weight: 700; text-anchor: middle; text-rendering: geometricPrecision }
.sketch .yellow { fill: var(--mine) }
.sketch .blue { fill: var(--theirs) }
.entry.both { gap: .6rem }
.repeat { display: flex; justify-self: start; gap: .4em; padding: .25rem .5rem; border-radius: var(--radius); font-size: .85rem; font-weight: 600; white-space: normal; overflow-wrap: anywhere }
.repeat svg { flex: none; width: 1.1em; height: 1lh }
.standing { display: inline-flex; flex-wrap: wrap; gap: .25rem .4rem }
.revise { --gap: 1rem; font-size: .85rem }
.swap > p, .changes p { overflow-wrap: anywhere }
.swap .kicker { margin-top: 1.25rem }
.swap .answer .caption { color: var(--foreground); font-size: inherit }
.changes > div { display: grid; gap: .5rem }
.changes h3 { font-family: inherit }
.changes del { color: var(--muted-foreground) }
.changes ins { text-decoration: none }

/* Signing in */
.welcome { display: grid; grid-template-columns: repeat(auto-fit, minmax(min(21rem, 100%), 1fr)); align-content: center; align-items: center; gap: 3rem; max-width: 62rem; min-height: 100dvh; margin-inline: auto; padding: 2rem 1.25rem }
.welcome > .stack:first-child { --gap: 1.5rem }
.welcome h1 { font-size: clamp(2rem, 5vw, 2.9rem) }
.masthead { display: flex; align-items: center; gap: .6rem; padding-bottom: .75rem; border-bottom: 3px double var(--foreground); font: 700 1.2rem var(--font-heading) }
.example { --gap: .8rem }
.example .entry { flex: none }
.steps { display: grid; gap: .4rem; padding-inline-start: 1.3rem }
.sign-in { width: 100%; max-width: 24rem; margin-inline: auto }
.field-hint { margin-top: -1rem }
.signed-out { visibility: hidden }
.sign-in-again { width: 26rem; border: 0; background: none; box-shadow: none }
.sign-in-again[open] { display: grid; gap: 1rem }
.sign-in-again > .row { order: -1 }
.sign-in-again::backdrop { background: var(--background) }
fieldset[name=code] { display: contents }

/* On a phone, the nav is along the bottom, and a row's squares need the room that its length took. */
@media (width < 40rem) {
  .count { position: absolute; top: .2rem; left: calc(50% + .8rem) }
  .answer { gap: .4rem }
  .length { width: 1.2rem; font-size: 1rem }
}
