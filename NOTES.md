# Notes

## Open questions
1. **Does a pair need one answer from each writer?** The brief says that two writers' answers "together make" the pairs. So a pair may be two answers by the same writer, as long as each writer has at least one answer in the set.
2. **Who accepts an "accepted set", the partner or the editor?** The app keeps both readings. An answer is taken from the moment that an invitation is accepted, and is only free again if a writer leaves that set or the editor passes on it.
3. **May a writer learn that someone has the same answer as theirs?** Since identical answers don't pair, a writer who guesses an answer exactly can tell from the pair that's missing. The brief's rules make that unavoidable. The limit of 60 answers to a theme, which counts removed ones, bounds the guessing.
4. **Is the same phrase from two writers one answer or two?** Two. They're never in one set together, but each can be in a set of its own, and the editor chooses between those.

## Rules that must always hold
Who may see and do what:
- A visitor can only join or sign in.
- A writer sees every theme, their own answers, and the names and answer lengths of other writers.
- Nobody reads another writer's answer or clue until both have agreed to work together, and then only those in their set.
- An editor reads a set once both writers have signed it. Editors and admins can't read any other answers.
- Only a set's two writers read their messages.
- Only an editor can post or change a theme, or decide on a set. An admin is an editor who also gives out roles.
- An editor may write too, but never decides on a set with their own name on it.
- Nobody adds or removes an answer in someone else's name.

Answers and sets:
- An answer's length is its number of letters. Spaces and punctuation don't count.
- Answers with the same letters are identical. They never make a pair, and are never in the same set.
- A set has at least two equal-length pairs, all on one theme, and at least one answer from each of its two writers.
- An answer is in one agreed or accepted set at most, and can't be removed while it's there.
- Only the writer who was invited can accept an invitation.
- A set reaches the editor only when both writers have signed it as it stands.
- A set that the editor has accepted never changes.
- A theme takes no new answers or invitations after its deadline.
