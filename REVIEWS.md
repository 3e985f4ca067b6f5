# Reviews

## 2027-01-09, at 5e22aec
Two small bugs, both of which take a writer who means harm. I found no lost data, panic, wrong match or wrong mark, and no way to read a hidden answer.

### Bugs
1. **A writer can garble their partner's name on the byline, for good.**
   - Input: under Your account, Ann pastes "Ann Lee" followed by U+202E, the invisible right-to-left override. She invites Bo Park, and both sign.
   - Right: the editor reads "Ann Lee and Bo Park", or the name is refused. A set reaches the editor under the two names that both signed, and Bo's name isn't Ann's to change.
   - Seen, in Chromium: Bo signs under the heading "Bo Park and Ann Lee", but the editor's heading reads "Ann LeekraP oB dna". "Copy as text" carries the character too. Signed names never change, so a rename doesn't mend it.
2. **A line break in a name forges a line of the paper's mail, and one in a clue forges an answer in "Copy as text".** The page's fields take one line, so both need a direct call, which any writer can make.
   - Input: ann@school.example calls `account.rename` with `"Cy)\nFrom cy@school.example (Cy"`, and invites Bo.
   - Right: the mail has one "From" line, with Ann's address, or the name is refused. That address is how Bo tells who is inviting him.
   - Seen: the mail has `From ann@school.example (Cy)`, and under it `From cy@school.example (Cy)`. A link can be given a line of its own in the same way, above the real one.
   - Input: Bo calls `revisions.set_clue` for "Pecan pie" with `"Nutty\nMUDPIES (8) Messy"`, and both sign.
   - Right: the editor's copy has a line for each of the four answers.
   - Seen: it has a fifth, `MUDPIES (8) Messy`, which the page shows as part of the clue.

### For the owner to decide
I tried each of these. None breaks a rule as it's written.
- **An answer can get into any draft after the deadline.** Ann has a set that was sent back, and a draft with Cy that wasn't. After the deadline she types "Peach pie" into the first, swaps her old answer back in, and swaps "Peach pie" into the draft with Cy. All three are taken.
- **An exact guess confirms a hidden answer,** as README.md says. Bo has "Pecan pie" and "Humble pie". With "Cherry pie" and "PECAN-PIE", Ann has no match, and with "Apple pie" in place of the guess, she has Bo. Each guess is tried on every writer at once, and a theme's likeliest answers are few.
- **Writers aren't warned of a repeat** (the open question in NOTES.md). In the ticket's first case, Cy's page has no mark, so he signs a set that can't be accepted.
- **An editor can tell that a set that was sent back is being revised,** though not from its page or the desk. When Bo typed a new answer into one, the theme's count of unused answers of 8 letters, which its chart draws, went from none to one. No words are given away.

### What I tried
- **The built server, against a model written from NOTES.md:** 4,000 random steps by three writers and an editor who also writes, with identical answers in several spellings, and a `kill -9` every 800. Every match agreed, as did about 14,000 readings of a set, with their words, marks and desk counts.
- **The limits:** 150 writers with 60 answers each, a set of 60 pairs that was sent back and had every clue changed, and 500 messages of 1,000 emoji. The slowest query took 0.2 s.
- **Other callers:** a visitor, a stranger, a repeated decision, and 149 invitations to the same answers accepted 16 at a time, of which one was taken. Mail that was queued while the relay was down arrived after a crash.
- **Accounts:** 17 odd addresses, 8 odd domains, inviting again someone who is disabled or outranks you, and an ADMIN_EMAIL that's taken.
- **The page:** signing and deciding from stale, hidden and offline tabs, lost replies, typing during a partner's changes, 12 rounds of sending back, blank names and notes, deadlines in the year 9999 and at a clock change, 900 random steps in Chromium, and pictures at 320 px.

I didn't try data from an earlier release, or a real mail relay.

## 2027-01-09, a second look, at 9a89b2d
This looked where the review above didn't, and found two slight bugs. I found no lost data, panic or leak. No code has changed since that review, so its two bugs still stand.

### Bugs
1. **An ordinary Hebrew or Arabic name scrambles its line under "Possible partners".**
   - Input: a writer named "דוד כהן" has "Lemon pie" and "Quince pie". Ann, who has "Apple pie" and "Cherry pie", opens the theme.
   - Right: from left to right, the line has the name and then "· 2 pairs", as it does for any other writer. Names are free to choose.
   - Seen, in Chromium: it has "2 ·", then the name, then "pairs". So does the line for "مريم حداد". Unlike the first bug above, this takes no hidden character, so refusing those wouldn't mend it.
2. **Messages that are refused use up the day's 500.**
   - Input: Di has sent no message. She calls `messages.send` 500 times for a set that isn't hers, and each is refused. She then writes "first" to her own partner.
   - Right: it's sent. NOTES.md says that a writer can send 500 messages in any 24 hours, and she has sent none.
   - Seen: "You can send 500 messages in a day. Try again tomorrow." It only hurts the sender, and is unlikely to matter by accident.

### For the owner to decide
I tried each of these. None breaks a rule as it's written.
- **A partner can read a writer's answers, leave, and get them accepted first.** Eve adds just "aaa" and "bbb". That matches her with Ann, since a pair may be one writer's two answers, and her invitation can hold all four of Ann's. Ann accepts. Eve leaves, adds the four as her own, and has them accepted with Di. Ann's later set gets four marks and can't be accepted, and the editor can't open the set that Eve left, which shows whose they were.
- **Nobody is told that a set's writer has been disabled.** With Bo disabled, his waiting set still offers "Send back", with no warning. The editor can't accept it after that, and Ann is left at "Waiting for … to sign", until she leaves or Bo is enabled.
- **A writer can't stop a partner's messages once their set is accepted.** Eve can still write to Di, who can no longer leave, and no editor can read what's said.

### What I tried
- **Data from earlier releases:** I built f01aef5, 84ee391 and 451f328, and played 1,500 random steps on each release, upgrading from the first two directly and through all three in turn. Every answer, set, name, note and message read the same afterwards. So did a desk of 1,120 old signed sets, after 20 starts that were killed early and a rename of all 560 writers. Going back to an old release was refused, as README.md says.
- **Mail, through a relay of my own on this machine:** STARTTLS with a login, an untrusted certificate, a relay with no TLS, a mailbox that's full or unknown among good ones, 18 odd names and titles, and 8 wrong or odd settings.
- **The data folder:** a journal that's cut short, altered or missing, and a second server on the same folder. None of those starts.
- **Calls and accounts:** 20,000 calls with wrong, huge or mixed-up arguments, with no panic. Two admins demoting each other at once, 150 times, always left one. I also tried joining with an invited or disabled address, a reset link used twice, and another user's idempotency key.
- **The page, in Chromium:** joining, resetting a password, Back after signing out, a second person on the same browser, and tabs left open by someone who is demoted or disabled. Also typing ahead on a slow network, double clicks, a partner who changes a clue and signs at once, a deadline that passes mid-answer, two editors on one theme, three odd time zones, searching a desk of 130 sets, and the page's letter count against the server's.

I didn't try `stet deploy docker` or its backup, or get `stet release --verify` to verify, since this toolchain lacks their extra tools. The release itself passed.
