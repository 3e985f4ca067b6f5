// Proves that the matcher never misses a set.
part of pairing

// If there's any way for two writers' answers to make a set, the matcher finds one.
pub proof fn finds_a_set(
  my_id: Str,
  mine: [Entry],
  their_id: Str,
  theirs: [Entry],
  some_set: [Pair],
) {
  require is_set_from(some_set, my_id, mine, their_id, theirs)

  claim make_a_set(best_pairs(mine, theirs), my_id, their_id)

  found = best_pairs(mine, theirs)
  finds_two_pairs(found, mine, theirs, some_set[0], some_set[1])
  if not can_cross(mine, theirs) {
    prove every pair in some_set {
      if pair.first.author_id == my_id or pair.second.author_id == my_id {
        has_answer_by(found, my_id)
      }
    } by {
      finds_own_pair(found, my_id, mine, theirs, pair)
    }

    prove every pair in some_set {
      if pair.first.author_id == their_id or pair.second.author_id == their_id {
        has_answer_by(found, their_id)
      }
    } by {
      finds_own_pair(found, their_id, theirs, mine, pair)
    }
  }
}

// One pair can't hold an answer from each of two others, and leave no two over that could pair.
proof fn finds_two_pairs(found: [Pair], mine: [Entry], theirs: [Entry], one: Pair, other: Pair) {
  require come_from(found, mine, theirs), have_one_length_each(mine, theirs)
  require misses_none(found, mine, theirs),
    misses_none(found, mine, mine),
    misses_none(found, theirs, theirs)
  require is_from(one, mine, theirs), is_from(other, mine, theirs)
  require not holds(one, other.first), not holds(one, other.second)

  claim found.size >= 2

  prove any pair in found { holds(pair, one.first) or holds(pair, one.second) }
  prove any pair in found { holds(pair, other.first) or holds(pair, other.second) }

  if found.size == 1 {
    only = found[0]
    prove is_from(only, mine, theirs)
    prove one.first.length == only.first.length
    prove other.first.length == only.first.length
    left = if holds(only, one.first) { one.second } else { one.first }
    other_left = if holds(only, other.first) { other.second } else { other.first }
    prove can_pair(left, other_left)
    prove holds(only, left) or holds(only, other_left)
  }
}

// With no pair between the two writers, what holds one of a writer's own pairs is theirs too.
proof fn finds_own_pair(found: [Pair], my_id: Str, mine: [Entry], theirs: [Entry], own: Pair) {
  require come_from(found, mine, theirs), have_one_length_each(mine, theirs), are_by(mine, my_id)
  require not can_cross(mine, theirs), misses_none(found, mine, mine)
  require mine.has(own.first), mine.has(own.second)

  claim has_answer_by(found, my_id)

  prove every pair in found {
    if holds(pair, own.first) or holds(pair, own.second) {
      mine.has(pair.first) or mine.has(pair.second)
    }
  }
}

// ## The most pairs

// No other way of pairing the same answers has more pairs.
pub proof fn finds_the_most(mine: [Entry], theirs: [Entry], rival: [Pair]) {
  require have_one_length_each(mine, theirs), are_apart(rival), come_from(rival, mine, theirs)

  claim best_pairs(mine, theirs).size >= rival.size

  found = best_pairs(mine, theirs)
  prove every length: Int { count_at(rival, length) <= count_at(found, length) } by {
    finds_the_most_at(length, found, mine, theirs, rival)
  }

  fewer_in_all(rival, found)
}

// Of the rival's answers at one length, all but one at most are in the pairs that were found.
proof fn finds_the_most_at(
  length: Int,
  found: [Pair],
  mine: [Entry],
  theirs: [Entry],
  rival: [Pair],
) {
  require have_one_length_each(mine, theirs), are_apart(rival), come_from(rival, mine, theirs)
  require come_from(found, mine, theirs), misses_none(found, mine, theirs)
  require misses_none(found, mine, mine), misses_none(found, theirs, theirs)

  claim count_at(rival, length) <= count_at(found, length)

  (wanted, used) = (entries_at(rival, length), entries_at(found, length))
  prints = used.map(entry => entry.fingerprint)
  prove every entry in wanted {
    entry.length == length and (mine.has(entry) or theirs.has(entry))
  }

  prove every entry in wanted {
    every pair in found {
      if holds(pair, entry) { prints.has(entry.fingerprint) }
    }
  } by {
    prove is_from(pair, mine, theirs)
    prove pair.first.length == length
    prove used.has(pair.first) and used.has(pair.second)
  }

  if wanted.first_where(entry => not prints.has(entry.fingerprint)) is some(spare) {
    prove every entry in wanted {
      entry.fingerprint == spare.fingerprint or prints.has(entry.fingerprint)
    } by {
      prove if entry.fingerprint != spare.fingerprint {
        any pair in found { holds(pair, entry) or holds(pair, spare) }
      }
    }

    pigeonhole(wanted, entry => entry.fingerprint, prints + [spare.fingerprint])
  } else {
    pigeonhole(wanted, entry => entry.fingerprint, prints)
  }
}

proof fn fewer_in_all(few: [Pair], many: [Pair]) {
  require every length: Int { count_at(few, length) <= count_at(many, length) }

  claim few.size <= many.size

  last = few.last() else return
  prove count_at(few, last.first.length) > 0
  prove count_at(many, last.first.length) > 0
  at = many.find_where(pair => pair.first.length == last.first.length) else return
  prove every length: Int {
    count_at(few[..few.size - 1], length) <= count_at(many.without(at), length)
  } by {
    prove count_at(few, length) <= count_at(many, length)
  }

  fewer_in_all(few[..few.size - 1], many.without(at))
}

spec fn count_at(pairs: [Pair], length: Int) -> Int {
  pairs.count(pair => pair.first.length == length)
}

spec fn entries_at(pairs: [Pair], length: Int) -> [Entry] {
  claim result.size == 2 * count_at(pairs, length)
  claim every pair in pairs {
    if pair.first.length == length { result.has(pair.first) and result.has(pair.second) }
  }

  claim every entry in result {
    entry.length == length and any pair in pairs { entry == pair.first or entry == pair.second }
  }

  claim if are_apart(pairs) { result.all_distinct(entry => entry.fingerprint) }

  last = pairs.last() else return []
  earlier = entries_at(pairs[..pairs.size - 1], length)
  if last.first.length == length { earlier + [last.first, last.second] } else { earlier }
}

// ## Counting answers

pub proof fn needs_two_answers_a_pair(mine: [Entry], theirs: [Entry], pairs: [Pair]) {
  require are_apart(pairs), come_from(pairs, mine, theirs)

  claim 2 * pairs.size <= mine.size + theirs.size

  pigeonhole(all_entries(pairs), entry => entry, mine + theirs)
}

spec fn all_entries(pairs: [Pair]) -> [Entry] {
  claim result.size == 2 * pairs.size
  claim every entry in result {
    any pair in pairs { entry == pair.first or entry == pair.second }
  }

  claim if are_apart(pairs) { result.all_distinct(entry => entry.fingerprint) }

  last = pairs.last() else return []
  all_entries(pairs[..pairs.size - 1]) + [last.first, last.second]
}
