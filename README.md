# Theme Answer Partners

This is a web app for a student newspaper, which finds each of its crossword writers a partner. A crossword's grid looks the same when it's turned upside down, so each long theme answer needs another of the same length to go opposite it. A writer who works alone often has good answers that don't pair up. The app finds another writer whose answers have the right lengths, without showing either of them the other's words. If the two agree to work together, their set of answers goes to the editor with both names on it.

## Making a first set
You need Stet, and Node 22.15 or later. Start the server from this folder:

    ADMIN_EMAIL=you@example.com ADMIN_PASSWORD=a-long-password stet run --watch

Then open http://127.0.0.1:8081. You'll play three people, so sign out between steps, with the icon at the right of the header.

1. **The admin opens the paper.** Sign in as you@example.com, with a-long-password. Under "People", type school.example as the domain, and press "Add domain". Under "Themes", press "Post a theme", and post one with the title Desserts, a line on what fits, and a deadline next week.
2. **Ann brings half a set.** Press "Create an account", and join as Ann Lee, at ann@school.example, with a password of your own. No mail leaves your machine, so copy her code from the terminal where the server is running. Open "Desserts", and add the answers Apple pie and Cherry pie, which have 8 and 9 letters.
3. **Bo brings the other half.** Join in the same way as Bo Park, at bo@school.example, and add Pecan pie and Humble pie to "Desserts". "Possible partners" now shows "Ann Lee · 2 pairs". Press "Invite", and then "Send invitation". Bo still sees her answers as blank squares.
4. **Ann agrees.** Sign in as Ann, and open "Desserts" under "My sets". Press "Accept invitation", and she can read all four answers. Press "Sign the set".
5. **Bo signs too.** Sign in as Bo, open the set under "My sets", and press "Sign and send to the editor".
6. **The admin accepts it.** Sign in as you@example.com, and open "Bo Park and Ann Lee" under "Desk". Press "Accept set", and then "Accept it". The page says "Accepted for the paper", and "Copy as text" gives you this:

```
Desserts, by Bo Park and Ann Lee

HUMBLEPIE (9)
CHERRYPIE (9)

PECANPIE (8)
APPLEPIE (8)
```

Before they sign, partners can talk, drop a pair, swap their own answers and change their own clues. An editor can also pass on a set, or send it back with a note. Under "People", an editor can invite someone at any address, and an admin can make editors, or demote or disable any other admin. NOTES.md has the rest of the rules.

## Limits that a paper should know
- **An exact guess confirms a hidden answer.** Identical answers don't pair, so a writer who adds a guess and sees no pair can tell that someone has it. A writer can add 60 answers to a theme, so that's how many guesses an account gets there.
- **A partner can take a writer's answers.** They can read them once both have agreed, leave the set, and get them accepted first with someone else.
- **A partner can still send messages once a set is accepted.** By then the other writer can't leave the set, and no editor can read what's said.
- **An answer can reach a draft after the deadline.** A writer can type it into a set that was sent back, swap it out again, and swap it into another of their drafts on the theme.
- **A writer isn't warned of repeating someone else's accepted answer.** So they can sign a set that the editor isn't able to accept.
- **The theme's chart can show that a set is being revised.** It counts an answer that has been swapped out, though it never shows the words.

## What's proved, and what's only tested
`stet prove` shows that the server keeps the rules below, whatever requests it gets. The proofs trust Stet's store, its sign-in and its Unicode tables, and that different answers never have the same SHA-256 hash. They say nothing of a call that panics, or of how long one takes.

**The brief's own rules are proved.**
- Lengths ignore spaces and punctuation. Each letter from A to Z counts once, in either case, and no other ASCII character counts.
- A set has at least two equal-length pairs, an answer from each of its two writers, and no identical answers.
- Two writers are matched exactly when their unused answers to a theme can make a set, and neither is disabled.
- Only the invited writer can accept an invitation. Until both have agreed, no reply to one of them about a match, an invitation or a set depends on the other's words, beyond their lengths and which answers are identical.
- A set goes to the editor only when both writers have signed it as it stands, and with the two names that they signed.
- An answer is in one agreed or accepted set at most, and an accepted set never changes its writers, answers or clues.

**So are these.**
- Only its author adds, removes or swaps an answer, or changes its clue.
- A closed theme takes no new invitations, and no new answers except in a set that was sent back.
- Only an editor changes a theme. Only one who didn't write a set decides on it or sends it back, and it's never sent back while a writer is disabled.
- Outside their own sets, an editor is only sent other people's answers from a version that both writers signed.
- A signature or a decision is refused unless the set still has the answers and clues that its request says were on the screen.
- An editor can't accept a set that repeats an accepted answer on its theme, and is sent a mark exactly then. A writer's marks only point to their own sets.
- Only a set's two writers add to its messages, or are sent them.
- Nobody joins uninvited without an address at a listed domain, and only an admin changes that list.
- A new name or title has no line break, and a new name has no hidden character that changes the direction of text.

**The following is only tested.**
- No proof covers what the page shows and sends, or any of the mail.
- Tests cover signing in, giving out roles and disabling accounts. The proofs take the saved roles and the list of disabled writers as true.
- Most proofs only say what can't happen. Tests show that a valid request is taken, and saves what was typed or chosen.
- Tests show how a character beyond ASCII is counted, and which characters are refused in an answer or a clue.
- Tests show that saving an answer or a message doesn't copy it somewhere else, and that a stranger can't tell that a set exists. The compiler lists the code that may read an answer's words, but wouldn't stop code that deliberately compares a saved row with a guess.
- The limits on answers and messages, the hints and counts, the list of what changed in a set, and the grid have only tests.
- Tests open an earlier release's data. The server won't start if that has an answer in two agreed or accepted sets, but sets that it had already accepted may repeat each other.

`stet test` plays scenes with several people, which cover stale screens, lost replies, races and crashes. `stet test --scripts` also opens the built app in Chromium, and `stet test src/addresses.tests src/repeats.tests src/directions.tests --browser` checks the layout of long addresses, long marks and right-to-left names.

## Finding your way
- src/state.stet has the saved data and lists its rules, which src/rules.stet spells out. src/access.stet says who may see and do what.
- src/pairing.stet is the matcher, src/pools.stet finds the free answers for it, and share/letters.stet counts letters.
- A set goes through src/invitations.stet, src/drafts.stet and src/desk.stet, in that order. src/revisions.stet has a draft's swaps and clues, src/repeats.stet finds the answers that are already accepted, and src/set_mail.stet mails people about each step.
- src/domains.stet says who may join, src/addresses.stet who a writer is, and src/bylines.stet what a set's writers are called. src/upgrade.stet fills in older data at a start.
- share/credits.stet joins two names into a byline, share/names.stet keeps a name from reordering the words around it, and share/lines.stet keeps a name, a clue or a title to one line.
- Some files are only for proofs. src/sound.stet says what's always true of the saved rows, src/privacy.stet proves that hidden words stay hidden, and src/proofs/ has the lemmas about matching.
- Each feature's tests are in a .tests file beside its code, and src/scenes/ has the accounts, rooms and steps that they share. src/main.tests plays the example above.
- site/ is the page, which starts in site/src/app.stet. It uses Stet's look, data table, dialogs, toasts, tooltips and icons. It leaves out tabs and menus, since each screen has an address and few buttons. It leaves out the diff view too, which compares files and documents, where an editor needs a list of answers in squares. The domains are a plain list, since there are few, and each is added or removed by itself. The letter squares, the grid and the chart are drawn by hand, since Stet has no part for them.

## Putting it online
Stet's pages are experimental.

For a hosting service, run `stet release --verify --target x86_64-linux-gnu` and then `stet deploy docker`, which adds a Dockerfile and out/backup. Ship everything in out/, and give it these settings. `stet doc DEPLOY BACKUPS` has the rest.
- HOST=0.0.0.0 serves other machines, and PORT is 8080 by default. HOSTS lists the names that people call it by, separated by commas, such as notes.example.com or a router's nas.lan or nas.fritz.box. The server refuses any other, apart from an address or a local name such as localhost.
- STET_BEHIND_PROXY=https says that a proxy in front of it handles TLS. With no proxy, as on a local network, set it to `none`. Passwords and cookies then travel unencrypted.
- DATA is the folder that it saves in, which has to be on a disk that lasts. After the first start, set DATA_THERE=1, so that it won't start empty if that disk is missing. Back it up with `out/backup --from FOLDER --to NEW_FOLDER`, and never with cp.
- ADMIN_EMAIL and ADMIN_PASSWORD add an admin. Use an address that's yours, since its mail can reset the password. If no admin can sign in, a new address adds another.
- SMTP is the mail relay's HOST:PORT, and SMTP_LOGIN is user:password@HOST if it needs a login. MAIL_FROM is the sender's address, and SITE_URL is where a mail's links lead. Without them the server starts, but nobody can join. SMTP=log prints the mail instead.

The list of domains starts empty, on older data too, so nobody can join uninvited until an admin lists one. Take a backup before the first start on older data. That start saves addresses and signed names, and a release without them then refuses the data (`stet doc STORE-MIGRATIONS.back`). A release from before revisions refuses it too, once a draft's clue has been changed or a set has been sent back.
