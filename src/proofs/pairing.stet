// Proves that the matcher never misses a set.
part of pairing

// If there's any way for two writers' answers to make a set, the matcher finds one.
pub proof fn finds_a_set(
  my_id: Str,
  mine: [Entry],
  their_id: Str,
  theirs: [Entry],
  some_set: [Pair],
) {
  require are_by(mine, my_id), are_by(theirs, their_id), have_one_length_each(mine, theirs)
  require make_a_set(some_set, my_id, their_id), come_from(some_set, mine, theirs)

  claim make_a_set(best_pairs(mine, theirs), my_id, their_id)

  found = best_pairs(mine, theirs)
  finds_two_pairs(found, mine, theirs, some_set[0], some_set[1])
  if not can_cross(mine, theirs) {
    prove every pair in some_set {
      if pair.first.author_id == my_id or pair.second.author_id == my_id {
        has_answer_by(found, my_id)
      }
    } by {
      finds_own_pair(found, my_id, mine, theirs, pair)
    }

    prove every pair in some_set {
      if pair.first.author_id == their_id or pair.second.author_id == their_id {
        has_answer_by(found, their_id)
      }
    } by {
      finds_own_pair(found, their_id, theirs, mine, pair)
    }
  }
}

// One pair can't hold an answer from each of two others, and leave no two over that could pair.
proof fn finds_two_pairs(found: [Pair], mine: [Entry], theirs: [Entry], one: Pair, other: Pair) {
  require come_from(found, mine, theirs), have_one_length_each(mine, theirs)
  require misses_none(found, mine, theirs),
    misses_none(found, mine, mine),
    misses_none(found, theirs, theirs)
  require is_from(one, mine, theirs), is_from(other, mine, theirs)
  require not holds(one, other.first), not holds(one, other.second)

  claim found.size >= 2

  prove any pair in found { holds(pair, one.first) or holds(pair, one.second) }
  prove any pair in found { holds(pair, other.first) or holds(pair, other.second) }

  if found.size == 1 {
    only = found[0]
    prove is_from(only, mine, theirs)
    prove one.first.length == only.first.length
    prove other.first.length == only.first.length
    left = if holds(only, one.first) { one.second } else { one.first }
    other_left = if holds(only, other.first) { other.second } else { other.first }
    prove can_pair(left, other_left)
    prove holds(only, left) or holds(only, other_left)
  }
}

// With no pair between the two writers, what holds one of a writer's own pairs is theirs too.
proof fn finds_own_pair(found: [Pair], my_id: Str, mine: [Entry], theirs: [Entry], own: Pair) {
  require come_from(found, mine, theirs), have_one_length_each(mine, theirs), are_by(mine, my_id)
  require not can_cross(mine, theirs), misses_none(found, mine, mine)
  require mine.has(own.first), mine.has(own.second)

  claim has_answer_by(found, my_id)

  prove every pair in found {
    if holds(pair, own.first) or holds(pair, own.second) {
      mine.has(pair.first) or mine.has(pair.second)
    }
  }
}
