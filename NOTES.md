# Notes

## Open questions
1. **Should the outlined capitals, U+1CCD6 to U+1CCEF, be refused in an answer too?** They're the only other symbols that Unicode spells as a single letter from A to Z, and they're skipped just as "⒫" was. They stay punctuation, since the ticket lists what to refuse and says that other symbols do. Few fonts have them.

## Rules that must always hold
Who may see and do what:
- A visitor can only join, sign in, and see which mail domains may join. They see nobody's address.
- Nobody joins uninvited unless the part of their address after the @ is exactly a listed domain, ignoring case, and the part before it has no +. That holds both when the code is asked for and when it's used.
- Only an admin changes the list of domains.
- A writer sees every theme, their own answers, and the names and answer lengths of other writers.
- Before a writer invites someone or accepts their invitation, they're shown the address that the other signs in with.
- Nobody reads another writer's answer or clue until both have agreed to work together, and then only those in their set.
- Writers aren't told of other people's accepted answers.
- A mark that an answer is already accepted is only shown to someone who may read that answer, and may open the accepted set that it names. So a writer who isn't an editor sees only the marks that name an accepted set of their own.
- An editor reads other people's answers and clues only as both writers signed them: in a set that has been sent in, and in the version of it that was last sent back. Editors and admins can't read any other answers.
- Only a set's two writers read their messages.
- Only an editor can post or change a theme, decide on a set or send one back. An admin is an editor who also gives out roles.
- An editor may write too, but never decides on a set with their own name on it, or sends it back.
- Nobody adds or removes an answer in someone else's name.
- Once two writers have agreed, only an answer's author can bring it into their set, swap it out or change its clue, and only in a draft.

Names, clues and titles:
- No name, clue or title adds a line to a mail or to "Copy as text".
- No name reorders the words around it on a screen, whatever its script.

Answers and sets:
- An answer's length is its number of letters. Spaces and punctuation don't count.
- Answers with the same letters are identical. They never make a pair, and are never in the same set.
- Two writers are matched exactly when their free answers to a theme can make a set.
- A set has at least two equal-length pairs, all on one theme, and at least one answer from each of its two writers. A pair may be one writer's two answers. That holds through every revision.
- An answer is taken once an invitation is accepted, or it's swapped in. It's free again if it's swapped out, its pair is dropped, a writer leaves the set or the editor passes on it.
- An answer is in one agreed or accepted set at most, and can't be removed while it's there.
- A phrase is accepted once on each theme. An editor can't accept a set that has the same answer as an accepted set on its theme, whoever wrote each.
- An answer is marked only if another set on its theme has been accepted with an identical one.
- When an editor can decide on a set, its page has a mark exactly when accepting it would be refused as a repeat.
- Only the writer who was invited can accept an invitation.
- An invitation only lapses when one of its answers is edited, removed or taken by a set.
- A set reaches the editor only when both writers have signed it as it stands, and an editor accepts exactly what both last signed.
- A set is never sent back while one of its writers is disabled.
- A set reaches the editor under the two names that both writers signed, and those never change afterwards, whatever signatures come off.
- A set that the editor has accepted never changes its writers, answers or clues.
- A past set keeps the answers and clues that it had.
- A theme takes no new answers or invitations after its deadline, except an answer that's typed into a set that an editor has sent back.

## Other rules that a user would notice
- The list of domains is under People, and starts empty, on older data too. While it's empty, the page for joining says to ask an editor for an invitation, and People tells an admin that nobody can join uninvited.
- An entry that isn't a domain is refused. A domain with letters beyond A to Z is listed in its xn-- form, which is how a browser sends it.
- A refusal to join says which addresses may. No code is mailed, and it's the same whether or not the address has an account.
- An editor can invite any address, and an account works whether or not its domain is listed.
- Names are free to choose and change. A writer's address is shown whole beside their name in a match, on the screen for inviting them, and on a set's page at every stage. The page for joining says that other writers will see it.
- A name, a clue or a theme's title is refused if it has a line break (U+000A to U+000D, U+0085, U+2028 or U+2029). Each that's already saved comes out as a space in mail and in "Copy as text". A theme with such a title can still have its brief and deadline changed. Messages, notes and briefs keep their line breaks.
- A name is refused if it has a direction control (U+202A to U+202E, or U+2066 to U+2069). One that's already saved is left out of every screen, mail and "Copy as text", and the form under Your account offers the name without it, and with a space for any line break.
- An answer has 3 to 21 letters. Case and accents are ignored. Digits, and letters that aren't A to Z once their accents are off, are refused. So are letters in a circle, a square or brackets, and those that make up flags (among them U+249C to U+24B5, U+1F110 to U+1F12C and U+1F1E6 to U+1F1FF). The page says so as they're typed, in place of the count. Other symbols, such as &, $, ™ and ❤, count as punctuation.
- A saved answer with a character that's now refused keeps its length, and can still be paired, swapped in and given a clue in a draft. Editing it as a free answer is refused until that character is gone.
- A writer can't have the same answer twice on a theme, and can add 60 to a theme, counting removed and edited ones, and those typed in a swap. Changing a clue in a draft doesn't count.
- Since identical answers don't pair, a missing pair may confirm an exact guess at someone's answer.
- Editing a free answer, even just its clue, replaces it with a new one. A past set still shows the old one to those who could read it.
- An answer may be in several open invitations. They lapse when it's edited, removed or taken by a set.
- Two writers have one open invitation on a theme at most, and one may invite the other five times there.
- After the deadline, writers can still accept, sign and leave what they've begun, change its clues and swap in their free answers. An editor closes or reopens a theme by moving its deadline.
- A set shows its writers' current names until its first signature, which fixes both. From then on, every screen, mail and refusal that names them uses those, even if a writer leaves it.
- Signing from a screen that shows other names, answers or clues than the set now has is refused, as is signing from one that was drawn before the set was sent back, or before a clue was changed and changed back. A rename doesn't hold up any other move, and a swap or a clue never holds up leaving. One does stop a drop from an older screen.
- A set that was signed before names were saved keeps those that its writers had when the server first started saving them.
- Either writer can drop a pair from a draft, if what's left is still a set.
- In a draft, a writer can write, change or clear the clues of their own answers. An answer keeps its new clue if it's freed. Saving the same clue changes nothing.
- In a draft, a writer can swap one of their answers for a free one of theirs to the theme, or for one that they type, and is told that their partner will read it. It has to be as long as the old one, and not identical to any in the set. A refused swap saves nothing.
- A dropped pair, a swap or a changed clue takes off any signature. The draft then shows current names again, unless it has ever reached the editor.
- An editor can send a waiting set back any number of times, with a note that isn't blank, of up to 1,000 characters. It becomes an unsigned draft that's marked "Sent back", and keeps its answers. Its writers may sign it again unchanged.
- The desk lists a set that was sent back among the decided ones, and doesn't count it as waiting. Editors see it exactly as it was sent back, with no sign of a revision or a signature, until both sign again or a writer leaves.
- Once it has returned, a set's page shows editors what differs from the version last sent back, even after a decision. An answer is the same one if it has the same writer and spelling. Its writers aren't shown that comparison.
- In a set's list of pairs, an answer that's identical to one in an accepted set on its theme is marked "Already accepted, in the set by Ann Lee and Bo Park", with the names that the desk gives that set, and a link to it. A mark stops nothing, appears without a reload, and goes once the set is accepted or over. The list of changes, the grid, "Copy as text" and the mail have none.
- If older data has several accepted sets with an answer, its mark names the first to be accepted of those that the reader may open. If two were accepted at the same moment, it names the one that was begun first.
- An editor sees marks on a set that they wrote too, since they can read every accepted set. On a set that was sent back, other editors see the marks of that version.
- On the desk, a waiting set with marked answers says "1 repeat", "2 repeats" and so on, beside its status.
- A set's page keeps every editor's note, oldest first.
- A decision from a screen that shows an earlier submission is refused, even if the set returned unchanged. So is sending it back.
- Either writer can leave a set until an editor decides on it. That takes it off the desk.
- While a submitted set has no other editor who could sign in and decide on it, its page tells both writers that it needs another editor. One who is disabled, or hasn't yet used their invitation, doesn't count.
- Partners can message each other from the invitation on, up to 500 messages. That ends if it's declined, withdrawn or lapses, or if one of them leaves.
- A writer can send 500 messages in any 24 hours, over all their sets. Only those that are saved count. A restart of the server starts that count again.
- A disabled writer isn't matched, and their invitations can't be accepted. Their sets stay.
- While a writer of a draft or a waiting set is disabled, its page tells everyone who may open it: "Bo Park's account is disabled, so they can't sign or revise this set." That uses the name that the set shows, comes once for each such writer, and comes and goes without a reload. Meanwhile sending it back isn't offered, and is refused with that reason. It can still be accepted, passed on, signed or left.
- A writer is mailed when they're invited, when their partner accepts, signs first (again after each revision, with no limit) or leaves, and when an editor decides or sends the set back. Editors are mailed each time that a set comes in. The mail that brings an invitation, or says that it was accepted, has the partner's address. No mail has an answer or an editor's note in it.
- The grid sketch has no run of one or two white squares, across or down. It blackens just the squares that it has to.
