# Theme Answer Partners

A matcher for a student newspaper's crossword writers. An editor posts a theme, and writers add answers to it. The app counts the letters, shows each writer who has the lengths to make at least two pairs with theirs, and says which lengths would bring more partners. One writer invites another. If they accept, both can read the set, talk it over, swap their own answers, change their own clues and sign it. It then goes to the editor's desk with both names on it. The editor accepts it, passes on it, or sends it back with a note, and sees what has changed when it returns. A set says so while one of its writers is disabled, and can't be sent back meanwhile. An answer that's already in an accepted set on the theme is marked, with a link to that set, though a writer is only told of their own accepted sets.

    ADMIN_EMAIL=you@example.com ADMIN_PASSWORD=a-long-password stet run --watch

Open http://127.0.0.1:8081, and sign in with those to post a theme. Under People, list the school's mail domains. Writers with an address there can then create their own accounts, with a code that's mailed to them, which `stet run` prints. An editor can invite anyone else. An admin also makes editors under People, and can demote or disable any other admin. It needs Node 22.15 or later.

A writer can add 60 answers to a theme, counting removed and edited ones, but not clues changed in a draft. Since identical answers don't pair, a missing pair can confirm an exact guess at a hidden answer, so that's also how many guesses an account gets there. NOTES.md has the other rules.

An answer is refused if it has a digit, a letter that isn't A to Z once its accents are off, a letter in a circle, a square or brackets, or a flag. Every other symbol counts as punctuation, even one that looks like letters, so "Pie™ dish" has 7 letters and "I ❤ pie" has 4.

## What's proved, and what's tested
`stet prove` shows the rules below, trusting Stet's store, its sign-in and its Unicode tables. These gaps apply to all of them:
- **They're about the server.** What the page shows and sends is only tested, and so is the mail.
- **Most say what can't happen.** Unless a rule says so, it's only tested that a valid request is taken, and that it saves or shows the right thing, such as the words that were typed, the decision that was chosen or who sent a message.
- **They take accounts as they find them.** Who can make someone an editor or an admin is only tested. So is that disabling an account takes its writer out of the matching, which is what "disabled" means below.
- **They trust SHA-256.** Answers are compared by a fingerprint, which is the SHA-256 of their letters, and the proofs assume that different answers never share one.
- **They say nothing of a call that panics,** or of how long one takes.

**Sets.** No change to the saved data can break the rules in this list or the next two, and each is checked on every write too.
- An answer is in one agreed or accepted set at most. While it's there, it isn't removed or offered in an invitation.
- A set has two or more equal-length pairs of saved answers to its theme, and no identical answers. It has an answer from each of two different writers, and none from anyone else.
- Only the invited writer can accept an invitation. An invitation lapses when one of its answers is removed or taken by a set, and only then.
- Only its two writers change a set, except that an editor decides on it or sends it back, and an invitation can lapse. Only they add to its messages.
- A set's answers and clues only change in a draft, and that takes off any signature. No pair is added. Only its author replaces an answer or its clue, and only with their own.
- A set reaches the editor only when both writers have signed it as it stands.
- A set's first signature saves the names that both writers have then, and it can't reach the editor without them. They never change, except that revising a draft that has never reached the editor clears them.
- Only an editor who didn't write a set decides on it or sends it back.
- A set is never sent back while one of its writers is disabled.
- Sending a set back takes off its signatures, and saves the version that was signed, with a note. That version stays until the set is next sent back, and the note stays for good.
- A set is never accepted if one of its answers is identical to one in an accepted set on its theme, whoever wrote each.
- A set that's accepted or over never changes, even in its clues. An editor can still retitle its theme.

**Themes and answers.**
- Only an editor changes a theme, and a new or changed title has no line break.
- A theme takes no new answers or invitations after its deadline, except an answer that's typed into a set that was sent back. Once that's swapped out again, it can go into any of its writer's drafts on the theme.
- Only its author adds or removes an answer. Its saved words and clue never change, and its saved length and fingerprint come from those words.
- Changing a clue in a draft, even after the deadline, replaces the answer with a copy that has the same author, theme and letters. That it keeps its spelling is only tested.
- A removed answer stays saved, for past sets to show. Only a copy is ever deleted, and only if no set has it, or had it when last sent back.

**People.**
- Only an editor renames someone else, or takes them out of the matching.
- A new or changed name has no line break and no direction control.
- Only an admin changes the list of domains.
- Unless an editor adds them, a new writer's address has no + before its @, and a listed domain after it. That no code is mailed to any other address is only tested.
- The address that's saved for a writer is the one that their account has at the time. The app has no way to change an account's address, though no proof says so.

**Older data.**
- The first two rules under Sets also hold of data that an earlier release saved, since the server checks them and won't start otherwise. Sets that an earlier release accepted aren't checked for repeats of each other.
- Names, clues and titles that an earlier release saved stay as they are. The functions that tidy them for a mail or a copy leave no line break, and no direction control in a name. That every mail and copy uses those is only tested.
- The rules under Sets have one exception: a signed set that was saved without names can be given its writers' current ones. That a start does so, and saves older accounts' addresses, is only tested.

**Screens that are out of date.** A request to sign, decide, send back or leave says what the screen showed.
- A signature, a decision or a sending back is only taken if the set still has just those answers and clues, and hasn't been sent back since.
- A signature is only taken if the set has those names too.
- A writer can always leave a draft or a waiting set, if its stage and its number of pairs are still those.

**Addresses and names.**
- A match, a set, and the answers to choose from for an invitation all come with their writers' saved addresses.
- A signed set's page is sent the names that were signed. That the desk, lists, messages and refusals use them too is only tested.

**Disabled writers.**
- A set's page is sent a notice exactly when it's a draft or a waiting set, and one of its writers is disabled. Its words, and whom it names, are only tested.
- An editor who could decide on a set, as their screen showed it, is refused sending it back exactly when it has such a notice.

**Matching.** An answer is free unless it's removed, it's in an agreed or accepted set, or its writer is out of the matching.
- A writer's matches on a theme are exactly the writers with whom their free answers can make a set.
- The matcher finds as many pairs as there can be. That a match shows those pairs, and that they're suggested for an invitation, is only tested. So are the hints and the counts.
- A writer can send an invitation with any free answers that make a set, and it holds just those. The exceptions are when the theme is closed, the two already have an invitation open there, or the sender has invited that writer five times there.
- The invited writer can accept an open invitation, unless its sender is out of the matching.

**Marks on repeated answers.**
- In a set that isn't accepted or over, an answer is marked exactly when you may read it, and an identical one is in an accepted set on its theme that you may open. The mark points to such a set. Other sets have no marks.
- Editors may open every accepted set, and other writers only their own.
- If you can decide on a set, it has a mark exactly when accepting it would be refused as a repeat.
- While a set is back with its writers, other editors get only the marks of the version that was sent back.
- The names in a mark, which of several older sets it points to, and the desk's count are only tested.

**Letters.**
- A letter from A to Z fills one square, the same in either case, and no other ASCII character fills any. Each character is counted by itself, and an answer's length and fingerprint come from its squares alone.
- What a character beyond ASCII fills, and which characters are refused, is only tested, by trying each one that Unicode has assigned.

**Privacy.** You may read your own answers, and those in a set that you and a partner agreed on, even once it's over. An editor may also read a set that has been sent in, and the version of it that was last sent back, unless a writer has left it. Any other answer is hidden from you, including one that's swapped in or given a new clue while its set is back with its writers.
- What you're sent for a set, for choosing an invitation's answers, for your matches and hints, or for your own answers doesn't depend on a hidden answer's words or clue, beyond its length and fingerprint. Nor does a refusal of those.
- Nothing else can read an answer's saved words, except by asking for one of those as you. Editing an answer or its clue reads only your own.
- A fingerprint can't be sent, printed or sorted by. So matches, hints, marks and refusals depend only on lengths and on which answers are identical, which does let a writer confirm an exact guess.
- A set's two writers are only sent messages from that set, and anyone else is sent none.

The privacy proofs stop short in these places:
- The rules that nothing else reads the words and that a fingerprint isn't sent are checks by the compiler. They don't stop code that deliberately compares a saved row with a guess, or calls `Fingerprint.stand_in`, which is there for the store.
- It's only tested that saving an answer or a message doesn't copy it elsewhere, such as into a mail, and that a stranger can't tell that a set exists. Those tests play a scene twice with different secrets, and compare all that outsiders are sent. They cover an invitation that's open, declined, withdrawn or lapsed, a dropped pair, a draft with one signature, a set that's being revised after it was sent back, one that a writer has left, and someone else's accepted set.
- It's only tested that nothing else on a set's page or the desk shows an editor that it's being revised. The theme's chart can show that, since it counts an answer that has been freed.

**Not proved.** The store checks two more rules on every write: a writer doesn't have the same answer twice on a theme, and two writers have one open invitation there at most. The rest is only tested, including accounts, refusing a line break in a clue, that a name keeps the words around it in order on each screen, the limits on answers and messages, when a set needs another editor, the list of what has changed since a set was sent back, and the grid, which is tested for every set's lengths.

`stet test` plays scenes with several people, which cover stale screens, lost replies and crashes. For races, it plays every order of four competing moves from each open stage, and a sample of the ways in which they can overlap. Revising and sending back are compared with a plain model over generated steps, and have three races of their own. `stet test --scripts` also opens the built app in Chromium, and `stet test src/addresses.tests src/repeats.tests src/directions.tests --browser` checks that the longest address and the longest mark fit on a phone, and where a right-to-left name is drawn.

## Finding your way
- src/state.stet has the saved data and names its rules, which src/rules.stet spells out. src/access.stet says who may see and do what.
- src/pairing.stet is the matcher, src/pools.stet finds the free answers for it, and share/letters.stet counts letters.
- Some files are only for proofs. src/sound.stet says what's always true of the saved rows, src/privacy.stet proves that hidden words stay hidden, and src/proofs/ has the lemmas about matching.
- A set goes through src/invitations.stet, src/drafts.stet and src/desk.stet, in that order. src/revisions.stet has a draft's swaps and clues, and src/repeats.stet finds the answers that are already accepted.
- src/domains.stet says who may join, src/addresses.stet who a writer is, and src/bylines.stet what a set's writers are called. src/upgrade.stet fills in older data at a start.
- share/lines.stet keeps a name, a clue or a title to one line, and share/names.stet keeps a name from reordering the words around it.
- site/ is the page, which starts in site/src/app.stet. It uses Stet's look, data table, dialogs, toasts, tooltips and icons. It leaves out tabs and menus, since each screen has an address and few buttons. It leaves out the diff view too, which compares files and documents, where an editor needs a list of answers in squares. The domains are a plain list, since there are few, and each is added or removed by itself. The letter squares, the grid and the chart are drawn by hand, since Stet has no part for them.

## Putting it online
Stet's pages are experimental.

For a hosting service, run `stet release --verify --target x86_64-linux-gnu` and then `stet deploy docker`, which adds a Dockerfile and out/backup. Ship everything in out/, and give it these settings. `stet doc DEPLOY BACKUPS` has the rest.
- HOST=0.0.0.0 serves other machines, and PORT is 8080 by default. HOSTS lists the names that people call it by, separated by commas, such as notes.example.com or a router's nas.lan or nas.fritz.box. The server refuses any other, apart from an address or a local name such as localhost.
- STET_BEHIND_PROXY=https says that a proxy in front of it handles TLS. With no proxy, as on a local network, set it to `none`. Passwords and cookies then travel unencrypted.
- DATA is the folder that it saves in, which has to be on a disk that lasts. After the first start, set DATA_THERE=1, so that it won't start empty if that disk is missing. Back it up with `out/backup --from FOLDER --to NEW_FOLDER`, and never with cp.
- ADMIN_EMAIL and ADMIN_PASSWORD add an admin. Use an address that's yours, since its mail can reset the password. If no admin can sign in, a new address adds another.
- SMTP is the mail relay's HOST:PORT, and SMTP_LOGIN is user:password@HOST if it needs a login. MAIL_FROM is the sender's address, and SITE_URL is where a mail's links lead. Without them the server starts, but nobody can join. SMTP=log prints the mail instead.

The list of domains starts empty, on older data too, so nobody can join uninvited until an admin lists one. Take a backup before the first start on older data. That start saves addresses and signed names, and a release without them then refuses the data (`stet doc STORE-MIGRATIONS.back`). A release from before revisions refuses it too, once a draft's clue has been changed or a set has been sent back.
