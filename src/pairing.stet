// Finds the equal-length pairs in two writers' answers. Nothing here sees an answer's words.
part proofs/pairing

import ../share/letters
import ./fingerprints { Fingerprint, of_no_letters }

// An answer, as the matcher sees it. Identical answers have the same fingerprint.
pub data Entry { answer_id: Text, author_id: Text, length: Int, fingerprint: Fingerprint }

pub data Pair { first: Entry, second: Entry }
  where first.length == second.length and first.fingerprint != second.fingerprint

pub fn entries_in(pairs: [Pair]) -> List<Entry> {
  pairs.flat_map(pair => [pair.first, pair.second])
}

// Whether these pairs are enough for a puzzle by these two writers.
pub fn is_set(pairs: [Pair], one_id: Str, other_id: Str) -> Bool {
  claim result == make_a_set(pairs, one_id, other_id)

  pairs.size >= 2
    and one_id != other_id
    and pairs.any(pair => pair.has_author(one_id))
    and pairs.any(pair => pair.has_author(other_id))
    and entries_in(pairs).all(entry => entry.author_id == one_id or entry.author_id == other_id)
    and has_no_repeats(pairs)
}

fn Pair.has_author(self, id: Str) -> Bool { @first.author_id == id or @second.author_id == id }

// Whether the pair has this answer, or an identical one.
fn Pair.has(self, entry: Entry) -> Bool {
  @first.fingerprint == entry.fingerprint or @second.fingerprint == entry.fingerprint
}

pub fn is_placed(entry: Entry, pairs: [Pair]) -> Bool { pairs.any(pair => pair.has(entry)) }

fn has_no_repeats(pairs: [Pair]) -> Bool {
  for at, pair in pairs {
    if is_placed(pair.first, pairs[..at]) or is_placed(pair.second, pairs[..at]) { return false }
  }

  true
}

// Any two different answers of one length make a pair, so taking pairs until none is left gives as
// many as there can be. Those with an answer from each writer are taken first, so that neither
// writer is left out needlessly.
pub fn best_pairs(mine: [Entry], theirs: [Entry]) -> List<Pair> {
  // Each answer is one of the two writers'.
  claim come_from(result, mine, theirs)

  // No answer comes twice, even if both writers thought of it.
  claim are_apart(result)

  // No two answers that could make a pair are both left over.
  claim misses_none(result, mine, theirs)
  claim misses_none(result, mine, mine) and misses_none(result, theirs, theirs)

  // If the two writers have any pair between them, so does the result.
  claim if can_cross(mine, theirs) { crosses(result, mine, theirs) }

  var pairs = List<Pair>()
  add_pairs(edit pairs, mine, theirs)
  prove if can_cross(mine, theirs) {
    pairs.size > 0 and mine.has(pairs[0].first) and theirs.has(pairs[0].second)
  }

  add_pairs(edit pairs, mine, mine)
  add_pairs(edit pairs, theirs, theirs)
  pairs
}

fn add_pairs(edit pairs: List<Pair>, firsts: [Entry], seconds: [Entry]) {
  claim (old pairs).is_prefix_of(pairs)

  for first in firsts {
    if is_placed(first, pairs) { continue }
    second = seconds.first_where(other => {
      other.length == first.length
        and other.fingerprint != first.fingerprint
        and not is_placed(other, pairs)
    }) else continue

    pairs.push(Pair { first, second })
  }
}

// The lengths at which one more answer of mine would give the two of us a set, shortest first.
pub fn missing_lengths(my_id: Str, mine: [Entry], their_id: Str, theirs: [Entry]) -> List<Int> {
  var lengths = List<Int>()
  for length in letters.shortest..=letters.longest {
    wished_for = Entry { answer_id: "", author_id: my_id, length, fingerprint: of_no_letters }
    if is_set(best_pairs(mine + [wished_for], theirs), my_id, their_id) { lengths.push(length) }
  }

  lengths
}

// ## What the claims mean

// A set, as the brief describes it. `is_set` both admits a set and checks the saved one, so this
// shares no code with it.
pub spec fn make_a_set(pairs: [Pair], one_id: Str, other_id: Str) -> Bool {
  pairs.size >= 2
    and (every pair in pairs { can_pair(pair.first, pair.second) })
    and are_apart(pairs)
    and one_id != other_id
    and has_answer_by(pairs, one_id)
    and has_answer_by(pairs, other_id)
    and every pair in pairs {
      (pair.first.author_id == one_id or pair.first.author_id == other_id)
        and (pair.second.author_id == one_id or pair.second.author_id == other_id)
    }
}

spec fn can_pair(one: Entry, other: Entry) -> Bool {
  one.length == other.length and one.fingerprint != other.fingerprint
}

spec fn has_answer_by(pairs: [Pair], writer_id: Str) -> Bool {
  any pair in pairs {
    pair.first.author_id == writer_id or pair.second.author_id == writer_id
  }
}

spec fn holds(pair: Pair, entry: Entry) -> Bool {
  entry.fingerprint == pair.first.fingerprint or entry.fingerprint == pair.second.fingerprint
}

spec fn are_apart(pairs: [Pair]) -> Bool {
  every later in 0..pairs.size {
    every earlier in 0..later {
      not holds(pairs[earlier], pairs[later].first)
        and not holds(pairs[earlier], pairs[later].second)
    }
  }
}

spec fn misses_none(pairs: [Pair], firsts: [Entry], seconds: [Entry]) -> Bool {
  every first in firsts {
    every second in seconds {
      if can_pair(first, second) {
        any pair in pairs { holds(pair, first) or holds(pair, second) }
      }
    }
  }
}

spec fn can_cross(mine: [Entry], theirs: [Entry]) -> Bool {
  any one in mine {
    any other in theirs { can_pair(one, other) }
  }
}

spec fn crosses(pairs: [Pair], mine: [Entry], theirs: [Entry]) -> Bool {
  pairs.first() is some(pair) and mine.has(pair.first) and theirs.has(pair.second)
}

spec fn is_from(pair: Pair, mine: [Entry], theirs: [Entry]) -> Bool {
  (mine.has(pair.first) or theirs.has(pair.first))
    and (mine.has(pair.second) or theirs.has(pair.second))
}

pub spec fn are_by(entries: [Entry], writer_id: Str) -> Bool {
  every entry in entries { entry.author_id == writer_id }
}

pub spec fn come_from(pairs: [Pair], mine: [Entry], theirs: [Entry]) -> Bool {
  every pair in pairs { is_from(pair, mine, theirs) }
}

// Answers with the same fingerprint have the same length, as they do unless SHA-256 collides.
pub spec fn have_one_length_each(mine: [Entry], theirs: [Entry]) -> Bool {
  lengths_agree(mine, theirs) and lengths_agree(mine, mine) and lengths_agree(theirs, theirs)
}

spec fn lengths_agree(ones: [Entry], others: [Entry]) -> Bool {
  every one in ones {
    every other in others {
      one.fingerprint != other.fingerprint or one.length == other.length
    }
  }
}

// Whether these pairs are a set, and are made from these two writers' lists.
pub spec fn is_set_from(
  pairs: [Pair],
  my_id: Str,
  mine: [Entry],
  their_id: Str,
  theirs: [Entry],
) -> Bool {
  are_by(mine, my_id)
    and are_by(theirs, their_id)
    and have_one_length_each(mine, theirs)
    and make_a_set(pairs, my_id, their_id)
    and come_from(pairs, mine, theirs)
}
