# Notes

## Open questions
None.

## Rules that must always hold
Who may see and do what:
- A visitor can only join, sign in, and see which mail domains may join. They see nobody's address.
- Nobody joins uninvited unless the part of their address after the @ is exactly a listed domain, ignoring case, and the part before it has no +. That holds both when the code is asked for and when it's used.
- Only an admin changes the list of domains.
- A writer sees every theme, their own answers, and the names and answer lengths of other writers.
- Before a writer invites someone or accepts their invitation, they're shown the address that the other signs in with.
- Nobody reads another writer's answer or clue until both have agreed to work together, and then only those in their set.
- Writers aren't told of other people's accepted answers.
- An editor reads a set once both writers have signed it. Editors and admins can't read any other answers.
- Only a set's two writers read their messages.
- Only an editor can post or change a theme, or decide on a set. An admin is an editor who also gives out roles.
- An editor may write too, but never decides on a set with their own name on it.
- Nobody adds or removes an answer in someone else's name.

Answers and sets:
- An answer's length is its number of letters. Spaces and punctuation don't count.
- Answers with the same letters are identical. They never make a pair, and are never in the same set.
- Two writers are matched exactly when their free answers to a theme can make a set.
- A set has at least two equal-length pairs, all on one theme, and at least one answer from each of its two writers. A pair may be one writer's two answers.
- An answer is taken once an invitation is accepted. It's free again if its pair is dropped, a writer leaves the set or the editor passes on it.
- An answer is in one agreed or accepted set at most, and can't be removed while it's there.
- A phrase is accepted once on each theme. An editor can't accept a set that has the same answer as an accepted set on its theme, whoever wrote each.
- Only the writer who was invited can accept an invitation.
- An invitation only lapses when one of its answers is edited, removed or taken by a set.
- A set reaches the editor only when both writers have signed it as it stands.
- A set reaches the editor under the two names that both writers signed, and those never change afterwards.
- A set that the editor has accepted never changes its writers, answers or clues.
- A theme takes no new answers or invitations after its deadline.

## Other rules that a user would notice
- The list of domains is under People, and starts empty, on older data too. While it's empty, the page for joining says to ask an editor for an invitation, and People tells an admin that nobody can join uninvited.
- An entry that isn't a domain is refused. A domain with letters beyond A to Z is listed in its xn-- form, which is how a browser sends it.
- A refusal to join says which addresses may. No code is mailed, and it's the same whether or not the address has an account.
- An editor can invite any address, and an account works whether or not its domain is listed.
- Names are free to choose and change. A writer's address is shown whole beside their name in a match, on the screen for inviting them, and on a set's page at every stage. The page for joining says that other writers will see it.
- An answer has 3 to 21 letters. Case and accents are ignored. Digits, and letters that aren't A to Z once their accents are off, are refused. Symbols such as &, $ and ❤ count as punctuation.
- A writer can't have the same answer twice on a theme, and can add 60 to a theme, counting removed and edited ones.
- Since identical answers don't pair, a missing pair may confirm an exact guess at someone's answer.
- Editing an answer, even just its clue, replaces it with a new one. A past set still shows the old one to those who could read it.
- An answer may be in several open invitations. They lapse when it's edited, removed or taken by a set.
- Two writers have one open invitation on a theme at most, and one may invite the other five times there.
- After the deadline, writers can still accept, sign and leave what they've begun. An editor closes or reopens a theme by moving its deadline.
- A set shows its writers' current names until its first signature, which fixes both. From then on, every screen, mail and refusal that names them uses those, even if a writer leaves it.
- Signing from a screen that shows other names than the set now has is refused. A rename doesn't hold up any other move.
- A set that was signed before names were saved keeps those that its writers had when the server first started saving them.
- Either writer can drop a pair from a draft, if what's left is still a set. That takes off any signature, and the draft shows current names again.
- Either writer can leave a set until an editor decides on it. That takes it off the desk.
- While a submitted set has no other editor who could sign in and decide on it, its page tells both writers that it needs another editor. One who is disabled, or hasn't yet used their invitation, doesn't count.
- Partners can message each other from the invitation on, up to 500 messages. That ends if it's declined, withdrawn or lapses, or if one of them leaves.
- A writer can send 500 messages in any 24 hours, over all their sets. A restart of the server starts that count again.
- A disabled writer isn't matched, and their invitations can't be accepted. Their sets stay.
- A writer is mailed when they're invited, when their partner accepts, signs first or leaves, and when an editor decides. Editors are mailed when a set comes in. The mail that brings an invitation, or says that it was accepted, has the partner's address. No mail has an answer in it.
