# Notes

## Rules that must always hold
Who may see and do what:
- A visitor can only join, sign in, and see which mail domains may join. They see nobody's address.
- Nobody joins uninvited unless the part of their address after the @ is exactly a listed domain, ignoring case, and the part before it has no +. That holds both when the code is asked for and when it's used. Only an admin changes the list.
- A writer sees every theme, their own answers, and the names and answer lengths of other writers. Before they invite someone or accept their invitation, they're shown the address that the other signs in with.
- A writer reads another's answers and clues only once both have agreed to work together, and then only those in their set.
- An editor or an admin reads other people's answers and clues only as both writers signed them: in a set that has been sent in, and in the version of it that was last sent back.
- Only a set's two writers read their messages.
- Only an editor posts or changes a theme, decides on a set or sends one back. An editor may write too, but never decides on a set with their own name on it, or sends it back. An admin is an editor who also gives out roles.
- Nobody adds or removes an answer in someone else's name, or accepts an invitation that isn't to them.

Names, clues and titles:
- No name, clue or title adds a line to a mail or to "Copy as text".
- No name reorders the words around it on a screen, whatever its script.
- A set's first signature fixes both writers' names, and it reaches the editor under those. Only revising a draft that has never reached the editor frees them again.

Answers and sets:
- An answer's length is its number of letters, and answers with the same letters are identical. Identical answers never make a pair, and are never in the same set.
- A set has at least two equal-length pairs, all on one theme, and at least one answer from each of its two writers. A pair may be one writer's two answers. That holds through every revision.
- Two writers are matched exactly when their free answers to a theme can make a set.
- An answer is taken once an invitation is accepted, or it's swapped in. It's then in no other set, and can't be removed. It's free again if it's swapped out, its pair is dropped, a writer leaves the set or the editor passes on it.
- An answer may be in several open invitations. One lapses exactly when an answer in it is edited, removed or taken by a set.
- Only a draft is revised, and only an answer's author brings it in, swaps it out or changes its clue. Any revision takes off the signature, so a set reaches the editor only when both writers have signed it as it stands, and an editor accepts exactly what both last signed.
- A set is never sent back while one of its writers is disabled.
- A set that's accepted or over never changes its writers, answers or clues.
- A theme takes no new answers or invitations after its deadline, except an answer that's typed into a set that an editor has sent back.
- A phrase is accepted once on each theme. An editor can't accept a set that has the same answer as an accepted set on its theme, whoever wrote each.
- An answer is marked as a repeat only if another set on its theme has been accepted with an identical one, and only for someone who may both read the answer and open that set. So writers aren't told of other people's accepted answers, and an editor who can decide on a set sees a mark exactly when accepting it would be refused as a repeat.

## Other rules that a user would notice
Joining:
- While no domain is listed, the page for joining says to ask an editor for an invitation, and People tells an admin that nobody can join uninvited.
- An entry in that list that isn't a domain is refused. A domain with letters beyond A to Z is listed in its xn-- form, which is how a browser sends it.
- A refusal to join says which addresses may. No code is mailed, and it's the same whether or not the address has an account.
- An account works whether or not its domain is listed. One that was invited can be deleted until its link is used, which frees its address.

Names, clues and titles:
- Names are free to choose and change. A writer's address is shown whole beside their name in a match, on the screen for inviting them, and on a set's page at every stage. The page for joining says that other writers will see it.
- A set shows its writers' current names until they're fixed. From then on, every screen, mail and refusal that names them uses the fixed ones, even if a writer leaves it. A set that was signed before names were saved has those that its writers had when the server first started saving them.
- A new name, clue or title is refused if it has a line break (U+000A to U+000D, U+0085, U+2028 or U+2029), and a new name if it has a direction control (U+202A to U+202E, or U+2066 to U+2069). In one that's already saved, a line break comes out as a space in mail and in "Copy as text", and a name's direction controls are left out of those and of every screen. The form under Your account offers a name that's mended in both ways.

Answers:
- An answer has 3 to 21 letters, ignoring case and accents. It's refused if it has a digit, a letter that isn't A to Z once its accents are off, a letter in a circle, a square or brackets, or a flag (among them U+249C to U+24B5, U+1F110 to U+1F12C and U+1F1E6 to U+1F1FF). The page says so as it's typed, in place of the count. Every other symbol counts as punctuation, such as &, $, ™, ❤ and the outlined capitals (U+1CCD6 to U+1CCEF).
- A saved answer with a character that's now refused keeps its length, and can be paired, swapped in and given a clue in a draft. Editing it as a free answer is refused until that character is gone.
- A writer can't have the same answer twice on a theme. Their 60 there count removed and edited answers, and those typed in a swap, but not clues changed in a draft.
- Editing a free answer, even just its clue, replaces it with a new one. Saving it unchanged does nothing.

Invitations and drafts:
- Two writers have one open invitation on a theme at most, and one may invite the other five times there.
- After the deadline, writers can still remove free answers, accept, sign and leave what they've begun, change its clues and swap in their free answers. An editor closes or reopens a theme by moving its deadline.
- There are three ways to revise a draft. Either writer can drop a pair, if what's left is still a set. A writer can write, change or clear the clue of one of their answers, which keeps that clue if it's freed. Or they can swap one for a free answer of theirs or one that they type, which has to be as long and not identical to any in the set, and they're told that their partner will read it. Saving the same clue changes nothing, and a refused swap saves nothing.
- Either writer can leave a set until an editor decides on it. That takes it off the desk.
- A move from a screen that's out of date is refused. For signing, dropping a pair, deciding and sending back, that's one that shows other answers or clues than the set now has, or was drawn before it was last sent back, or before a clue was changed and changed back. A rename only holds up a signature, and a swap or a clue never holds up leaving.
- Partners can message each other from the invitation on, up to 500 messages. That ends if it's declined, withdrawn or lapses, or if one of them leaves. A writer can also send just 500 in any 24 hours, over all their sets. Only those that are saved count, and a restart of the server starts that count again.
- The grid sketch has no run of one or two white squares, across or down, and blackens just the squares that it has to. It holds the four longest pairs at most.

The desk:
- An editor can send a waiting set back any number of times, with a note that isn't blank, of up to 1,000 characters. It becomes an unsigned draft that's marked "Sent back", which its writers may sign again unchanged. A set's page keeps every editor's note, oldest first.
- The desk lists a set that was sent back among the decided ones, and doesn't count it as waiting. Other editors see it and its marks exactly as it was sent back, with no sign of a revision or a signature, until both sign again or a writer leaves.
- Once it has returned, a set's page shows editors what differs from the version last sent back, even after a decision. An answer is the same one if it has the same writer and spelling. Its writers aren't shown that comparison.
- A repeat is marked only in a set's list of pairs, as "Already accepted, in the set by Ann Lee and Bo Park", with a link to that set. A mark stops nothing, appears without a reload, and goes once the set is accepted or over. An editor sees marks on a set that they wrote too, and the desk says "1 repeat", "2 repeats" and so on beside a waiting set. If older data has several accepted sets with the answer, the mark names the first to be accepted of those that the reader may open, or in a tie the first to be begun.
- While a waiting set has no other editor who could sign in and decide on it, its page tells both writers that it needs another editor. One who is disabled, or hasn't yet used their invitation, doesn't count.

Disabled writers and mail:
- A disabled writer isn't matched, and their invitations can't be accepted.
- While a writer of a draft or a waiting set is disabled, its page tells everyone who may open it: "Bo Park's account is disabled, so they can't sign or revise this set." That comes once for each such writer, and comes and goes without a reload. Meanwhile sending the set back isn't offered, and is refused with that reason.
- A writer is mailed when they're invited, when their partner accepts, signs first (again after each revision, with no limit) or leaves, and when an editor decides or sends the set back. Editors are mailed each time that a set comes in, unless they wrote it. Someone who is disabled misses their mail for good.
- The mail that brings an invitation, or says that it was accepted, has the partner's address. No mail has an answer or an editor's note in it.
