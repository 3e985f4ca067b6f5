# Theme Answer Partners

A matcher for a student newspaper's crossword writers. An editor posts a theme, and writers add answers to it. The app counts the letters, shows each writer who has the lengths to make at least two pairs with theirs, and says which lengths would bring more partners. One writer invites another. If they accept, both can read the set, talk it over and sign it, and it goes to the editor's desk with both names on it.

    ADMIN_EMAIL=you@example.com ADMIN_PASSWORD=a-long-password stet run --watch

Open http://127.0.0.1:8081, and sign in with those to post a theme. Writers create their own accounts, with a code that's mailed to them, which `stet run` prints. An admin makes editors under People, and can demote or disable any other admin. It needs Node 22.15 or later.

NOTES.md has the rules, and the questions that the brief leaves open.

## What's proved, and what's tested
`stet prove` shows these, trusting Stet's store and sign-in:
- Only the invited writer can accept an invitation, and no answer is added to a set after it's been offered.
- A set reaches the editor only when both writers have signed it as it stands.
- Only an editor who didn't write a set decides on it, and a set that's accepted never changes.
- Only an editor changes a theme. A theme takes no answers or invitations after its deadline.
- Only its author adds or removes an answer, and its saved words never change.
- Queries can only read an answer's words through two functions. One gives them to their author. The other gives them only to the writers of an agreed set that has the answer, or to an editor once that set has been sent in. A third gives a set's messages only to its two writers. That each query passes them the real caller, and that nothing else gives an answer away, is only tested.
- The matcher pairs only the answers that it's given, uses none twice, and leaves no two over that could pair. That it's given the right answers, and finds a set whenever there is one, is only tested, the latter against a search that tries everything.

These aren't proved, but are checked on every write, and a write that broke one wouldn't be saved:
- An answer is in one agreed or accepted set at most, and isn't removed while it's there.
- A set has two or more equal-length pairs, an answer from each writer, and no identical answers.

The rest is only tested, including how letters are counted, the mail and all of the page. `stet test` plays scenes with several people, which cover races, stale screens, lost replies and crashes. `stet test --scripts` also opens the built app in Chromium.

## Finding your way
- src/state.stet has the saved data and names its rules, which src/rules.stet spells out. src/access.stet says who may see and do what.
- src/pairing.stet is the matcher, and share/letters.stet counts letters.
- A set goes through src/invitations.stet, src/drafts.stet and src/desk.stet, in that order.
- site/ is the page, which starts in site/src/app.stet. It uses Stet's look, data table, dialogs, toasts, tooltips and icons. It leaves out tabs and menus, since each screen has an address and few buttons. The letter squares, the grid and the chart are drawn by hand, since Stet has no part for them.

## Putting it online
Stet's pages are experimental.

For a hosting service, run `stet release --verify --target x86_64-linux-gnu` and then `stet deploy docker`, which adds a Dockerfile and out/backup. Ship everything in out/, and give it these settings. `stet doc DEPLOY BACKUPS` has the rest.
- HOST=0.0.0.0 serves other machines, and PORT is 8080 by default. HOSTS lists the names that people call it by, separated by commas, such as notes.example.com or a router's nas.lan or nas.fritz.box. The server refuses any other, apart from an address or a local name such as localhost.
- STET_BEHIND_PROXY=https says that a proxy in front of it handles TLS. With no proxy, as on a local network, set it to `none`. Passwords and cookies then travel unencrypted.
- DATA is the folder that it saves in, which has to be on a disk that lasts. After the first start, set DATA_THERE=1, so that it won't start empty if that disk is missing. Back it up with `out/backup --from FOLDER --to NEW_FOLDER`, and never with cp.
- ADMIN_EMAIL and ADMIN_PASSWORD add an admin. Use an address that's yours, since its mail can reset the password. If no admin can sign in, a new address adds another.
- SMTP is the mail relay's HOST:PORT, and SMTP_LOGIN is user:password@HOST if it needs a login. MAIL_FROM is the sender's address, and SITE_URL is where a mail's links lead. Without them the server starts, but nobody can join. SMTP=log prints the mail instead.
