# Theme Answer Partners

A matcher for a student newspaper's crossword writers. An editor posts a theme, and writers add answers to it. The app counts the letters, shows each writer who has the lengths to make at least two pairs with theirs, and says which lengths would bring more partners. One writer invites another. If they accept, both can read the set, talk it over, swap their own answers, change their own clues and sign it. It then goes to the editor's desk with both names on it. The editor accepts it, passes on it, or sends it back with a note, and sees what has changed when it returns. An answer that's already in an accepted set on the theme is marked, with a link to that set, though a writer is only told of their own accepted sets.

    ADMIN_EMAIL=you@example.com ADMIN_PASSWORD=a-long-password stet run --watch

Open http://127.0.0.1:8081, and sign in with those to post a theme. Under People, list the school's mail domains. Writers with an address there can then create their own accounts, with a code that's mailed to them, which `stet run` prints. An editor can invite anyone else. An admin also makes editors under People, and can demote or disable any other admin. It needs Node 22.15 or later.

A writer can add 60 answers to a theme, counting removed and edited ones, but not clues changed in a draft. Since identical answers don't pair, a missing pair can confirm an exact guess at a hidden answer, so that's also how many guesses an account gets there. NOTES.md has the other rules.

## What's proved, and what's tested
`stet prove` shows the rules below, trusting Stet's store, its sign-in and its Unicode tables. A proof says nothing of a call that panics, or of how long one takes.

**Saved data.** No mutation, job or sign-up can break these, and each is checked on every write too.
- An answer is in one agreed or accepted set at most. While it's there, it isn't removed or offered in an invitation.
- A set has two or more equal-length pairs of real answers to its theme, and no identical answers. It has an answer from each of two different writers, and none from anyone else.
- Only the invited writer can accept an invitation. A set's answers and clues only change in a draft, and that takes off any signature. No pair is added, and an answer or its clue is only replaced by its author, with one of their own.
- Only its writers work on a set, apart from an editor's decision, sending it back and a lapse. An invitation lapses when one of its answers is removed or taken, and only then.
- A set reaches the editor only when both writers have signed it as it stands.
- A set's first signature saves the names that both writers have then, and it can't reach the editor without them. They never change, and only come off when a draft that has never reached the editor is revised.
- Only an editor who didn't write a set decides on it or sends it back, and a set that's accepted or over never changes, even in its clues. Its theme's title isn't saved in it, and can.
- Sending a set back takes off its signatures, and saves the answers and clues that were signed, with a note. That version stays until it's next sent back, and the note stays for good.
- A set is never accepted if one of its answers is identical to one in an accepted set on its theme, whoever wrote each. Sets that an earlier release accepted aren't checked against each other.
- Only an editor changes a theme. A theme takes no answers or invitations after its deadline, except an answer that goes straight into a set that was sent back.
- Only its author adds or removes an answer, and its saved words and clue never change. Its saved length and fingerprint come from those words.
- A clue that's changed in a draft is saved in a copy of the answer, which has the same author, theme and letters, and replaces it, even after the deadline. Only a copy is ever deleted, and only if no set has it, or had it when last sent back. That a copy has the same spelling and the clue that was typed is only tested.
- Only a set's writers add to its messages. Only an editor renames someone else, or takes them out of the matching.
- Only an admin changes the list of domains. Unless an editor adds them, a new writer's address has no + before its @, and a listed domain after it. That no code is mailed to any other address, and that an allowed one gets in, is only tested.
- The address that's saved for a writer is the one that their account has then. Nothing in the app changes an account's address.

The first two also hold of the rows that a server starts with, whichever release saved them, since it checks those and won't start otherwise. The rules about sets have one exception: a signed set that an earlier release saved without names can be given its writers' current ones, and nothing else. That a start does so for each of them, and saves older accounts' addresses, is only tested.

**Stale screens.**
- A signature, a decision or a sending back is only taken if the set has just the answers and clues that the screen named, and hasn't been sent back since. That the page names the ones that it shows is only tested.
- A writer can always leave a draft or a waiting set, if their screen has its stage and its number of pairs right.

**Addresses and names.**
- Each match, each offer that has answers to invite with, and each set is sent with its writers' saved addresses. That the page and the mail show them is only tested.
- A writer's signature is only taken if the set then has the names that their screen sent with it.
- A signed set's page is sent the names that were signed. That the desk, lists, messages, mail and refusals use them too is only tested.

**Matching.** Answers are identical if their letters have the same SHA-256, and these trust that no two different answers do.
- A writer's matches on a theme are exactly the writers with whom their free answers can make a set. An answer is free unless it's removed, taken or by a disabled writer.
- The matcher finds as many pairs as there can be. That a match and an offer show those pairs is only tested, as are the hints and the counts.
- An invitation to any set of free answers is taken, with just the answers that were chosen. The exceptions are a closed theme, an invitation that's already open between the two, and a sixth one. The invited writer can then accept it while it's open, unless its sender is disabled. That any other valid request is taken is only tested.

**Marks on repeated answers.** These are about the marks that a set's page is sent.
- An answer in an open set is marked exactly when its reader may read it, and another set on its theme that they may open has been accepted with an identical one. The mark points to such a set. A set that's accepted or over has no marks.
- Someone who isn't an editor is only sent a mark that points to a set of their own. An editor who didn't write a set that was sent back is only sent the marks of that version.
- Whoever can decide on a set is sent a mark exactly when accepting it would be refused as a repeat.
- The names in a mark, which of several older sets it points to, the desk's count, and how the page shows them are only tested.

**Letters.**
- Each character of an answer is counted by itself. A letter from A to Z fills one square, the same in either case, and no other ASCII character fills any. Length and identity come from those squares alone.
- What a character beyond ASCII fills, and which characters are refused, is only tested, by trying each one that Unicode has assigned.

**Privacy.**
- Changing the saved words or clue of an answer that someone may not read changes nothing in their reply, or their refusal, from the queries for a set, an offer, their matches and hints, or their own answers. This is proved of the exports themselves, so it covers whom they read as.
- An editor who didn't write a set may read only what both writers signed: the set once it's sent in, and the version last sent back, until a writer leaves. So the proof above covers whatever is swapped in or clued while a set is back with its writers. That nothing else on its page or the desk shows a revision is only tested.
- The compiler checks that no other query, no index and no mail can read an answer's saved words, except by calling one of those queries as the same user. Editing an answer or its clue reads only its author's own. That stops short of code that deliberately compares a saved row with a guess.
- It also checks that a fingerprint can't be sent, printed or sorted by. So matches, hints, offers, marks and refusals depend only on lengths and on which answers are identical, which does let a writer confirm an exact guess. That stops short of code that deliberately calls `Fingerprint.stand_in`, which is there for the store.
- One query alone reads messages. It gives a set's two writers only messages from that set, and anyone else none. That it gives them all is only tested.
- That a write doesn't copy an answer or a message elsewhere is only tested, as is who can tell that a set exists. Those tests play a scene twice with different secrets, and compare all that outsiders are sent. For an answer, they cover an invitation that's open, declined, withdrawn or lapsed, a dropped pair, a draft with one signature, a set that's being revised after it was sent back, one that a writer has left, and someone else's accepted set.

These aren't proved, but the store checks them on every write: a writer doesn't have the same answer twice on a theme, and two writers have one open invitation there at most.

The rest is only tested, including accounts, the limits on answers and messages, that a valid swap or clue is taken, when a set needs another editor, the mail and all of the page. The page works out what has changed since a set was sent back, and draws the grid, which is tested for every set's lengths. `stet test` plays scenes with several people, which cover stale screens, lost replies and crashes. For races, it plays every order of four competing moves from each open stage, and a sample of the ways in which they can overlap. Revising and sending back are compared with a plain model over generated steps, and have three races of their own. `stet test --scripts` also opens the built app in Chromium, and `stet test src/addresses.tests src/repeats.tests --browser` checks that the longest address and the longest mark fit on a phone.

## Finding your way
- src/state.stet has the saved data and names its rules, which src/rules.stet spells out. src/access.stet says who may see and do what.
- src/pairing.stet is the matcher, src/pools.stet finds the free answers for it, and share/letters.stet counts letters.
- Some files are only for proofs. src/sound.stet says what's always true of the saved rows, src/privacy.stet proves that hidden words stay hidden, and src/proofs/ has the lemmas about matching.
- A set goes through src/invitations.stet, src/drafts.stet and src/desk.stet, in that order. src/revisions.stet has a draft's swaps and clues, and src/repeats.stet finds the answers that are already accepted.
- src/domains.stet says who may join, src/addresses.stet who a writer is, and src/bylines.stet what a set's writers are called. src/upgrade.stet fills in older data at a start.
- site/ is the page, which starts in site/src/app.stet. It uses Stet's look, data table, dialogs, toasts, tooltips and icons. It leaves out tabs and menus, since each screen has an address and few buttons. It leaves out the diff view too, which compares files and documents, where an editor needs a list of answers in squares. The domains are a plain list, since there are few, and each is added or removed by itself. The letter squares, the grid and the chart are drawn by hand, since Stet has no part for them.

## Putting it online
Stet's pages are experimental.

For a hosting service, run `stet release --verify --target x86_64-linux-gnu` and then `stet deploy docker`, which adds a Dockerfile and out/backup. Ship everything in out/, and give it these settings. `stet doc DEPLOY BACKUPS` has the rest.
- HOST=0.0.0.0 serves other machines, and PORT is 8080 by default. HOSTS lists the names that people call it by, separated by commas, such as notes.example.com or a router's nas.lan or nas.fritz.box. The server refuses any other, apart from an address or a local name such as localhost.
- STET_BEHIND_PROXY=https says that a proxy in front of it handles TLS. With no proxy, as on a local network, set it to `none`. Passwords and cookies then travel unencrypted.
- DATA is the folder that it saves in, which has to be on a disk that lasts. After the first start, set DATA_THERE=1, so that it won't start empty if that disk is missing. Back it up with `out/backup --from FOLDER --to NEW_FOLDER`, and never with cp.
- ADMIN_EMAIL and ADMIN_PASSWORD add an admin. Use an address that's yours, since its mail can reset the password. If no admin can sign in, a new address adds another.
- SMTP is the mail relay's HOST:PORT, and SMTP_LOGIN is user:password@HOST if it needs a login. MAIL_FROM is the sender's address, and SITE_URL is where a mail's links lead. Without them the server starts, but nobody can join. SMTP=log prints the mail instead.

The list of domains starts empty, on older data too, so nobody can join uninvited until an admin lists one. Take a backup before the first start on older data. That start saves addresses and signed names, and a release without them then refuses the data (`stet doc STORE-MIGRATIONS.back`). A release from before revisions refuses it too, once a draft's clue has been changed or a set has been sent back.
