# Notes

## Open questions
1. **Does a pair need one answer from each writer?** The brief says that two writers' answers "together make" the pairs. So a pair may be two answers by the same writer, as long as each writer has at least one answer in the set.
2. **Who accepts an "accepted set", the partner or the editor?** The app keeps both readings. An answer is taken from the moment that an invitation is accepted, and is only free again if a writer leaves that set or the editor passes on it.
3. **May a writer learn that someone has the same answer as theirs?** Since identical answers don't pair, a writer who guesses an answer exactly can tell from the pair that's missing. The brief's rules make that unavoidable. Each account has 60 guesses on a theme, since removed answers count, and every guess is tried against every writer. But while anyone may join (question 5), a second account has 60 more.
4. **Is the same phrase one answer or two, if it's added twice?** On one theme it's two until a set is accepted. Each can go to the editor in a set of its own, but only one of those sets can be accepted. The writers aren't warned beforehand, since that would give away someone else's answer. On two themes it's two, even from one writer, so both sets can be accepted. The alternative is that the paper never accepts a phrase twice.
5. **Who may join?** Today, anyone with an email address, and as often as they have addresses, including ann+2@. Each new account gets its own limits on guesses, invitations and messages, so someone with many could still fill the server. The alternative is that editors invite everyone, by setting `anyone_may_join` to false in share/joining.stet.
6. **Should a name say who someone is?** Today, a writer can take any name at any time, even another's, and a set shows its writers' current names. So a stranger can invite someone under a friend's name and read their answers if they accept, and a writer can change their half of an accepted set's byline. The alternatives are to show partners and editors an email address, or to let only editors change a name.
7. **Who decides on a set by the only editor?** Nobody, until an admin makes another editor. It waits on the desk, and its writers aren't told why. The alternative is to let an editor decide on their own set.

## Rules that must always hold
Who may see and do what:
- A visitor can only join or sign in.
- A writer sees every theme, their own answers, and the names and answer lengths of other writers.
- Nobody reads another writer's answer or clue until both have agreed to work together, and then only those in their set.
- An editor reads a set once both writers have signed it. Editors and admins can't read any other answers.
- Only a set's two writers read their messages.
- Only an editor can post or change a theme, or decide on a set. An admin is an editor who also gives out roles.
- An editor may write too, but never decides on a set with their own name on it.
- Nobody adds or removes an answer in someone else's name.

Answers and sets:
- An answer's length is its number of letters. Spaces and punctuation don't count.
- Answers with the same letters are identical. They never make a pair, and are never in the same set.
- Two writers are matched exactly when their free answers to a theme can make a set.
- A set has at least two equal-length pairs, all on one theme, and at least one answer from each of its two writers.
- An answer is in one agreed or accepted set at most, and can't be removed while it's there.
- An editor can't accept a set that has the same answer as an accepted set on its theme, whoever wrote each.
- Only the writer who was invited can accept an invitation.
- An invitation only lapses when one of its answers is edited, removed or taken by a set.
- A set reaches the editor only when both writers have signed it as it stands.
- A set that the editor has accepted never changes its writers, answers or clues.
- A theme takes no new answers or invitations after its deadline.

## Other rules that a user would notice
- An answer has 3 to 21 letters. Case and accents are ignored. Digits, and letters that aren't A to Z once their accents are off, are refused. Symbols such as &, $ and ❤ count as punctuation.
- A writer can't have the same answer twice on a theme, and can add 60 to a theme, counting removed and edited ones.
- Editing an answer, even just its clue, replaces it with a new one. A past set still shows the old one to those who could read it.
- An answer may be in several open invitations. They lapse when it's edited, removed or taken by a set.
- Two writers have one open invitation on a theme at most, and one may invite the other five times there.
- After the deadline, writers can still accept, sign and leave what they've begun. An editor closes or reopens a theme by moving its deadline.
- Either writer can drop a pair from a draft, if what's left is still a set. That takes off any signature.
- Either writer can leave a set until an editor decides on it. That takes it off the desk.
- Partners can message each other from the invitation on, up to 500 messages. That ends if it's declined, withdrawn or lapses, or if one of them leaves.
- A writer can send 500 messages in any 24 hours, over all their sets. A restart of the server starts that count again.
- A disabled writer isn't matched, and their invitations can't be accepted. Their sets stay.
- A writer is mailed when they're invited, when their partner accepts, signs first or leaves, and when an editor decides. Editors are mailed when a set comes in. No mail has an answer in it.
