// In these tests an answer is a word.
fn entries(author_id: Str, words: Str) -> List<Entry> {
  words.words().list().map(word => Entry {
    answer_id: "{author_id}-{word}",
    author_id,
    length: word.size,
    fingerprint: Fingerprint.of(word),
  })
}

fn paired(anns: Str, bos: Str) -> List<Text> {
  pairs = best_pairs(entries("ann", anns), entries("bo", bos))
  pairs.map(pair => "{pair.first.answer_id} {pair.second.answer_id}")
}

fn are_matched(anns: Str, bos: Str) -> Bool {
  is_set(best_pairs(entries("ann", anns), entries("bo", bos)), "ann", "bo")
}

fn missing(anns: Str, bos: Str) -> List<Int> {
  missing_lengths("ann", entries("ann", anns), "bo", entries("bo", bos))
}

test "two writers match when their answers make two pairs" {
  expect paired("pie cake", "tart jam fudge") == ["ann-pie bo-jam", "ann-cake bo-tart"]
  expect are_matched("pie cake", "tart jam fudge")
  expect not are_matched("pie cake", "jam fudge")
  expect not are_matched("pie jam", "bun")
  expect not are_matched("", "")
}

test "a writer's own pair counts, but both writers have to be in the set" {
  expect are_matched("pie jam", "cake tart")
  expect are_matched("pie jam cake tart", "bun")
  expect not are_matched("pie jam cake tart", each("", "fudge"))
}

test "identical answers don't pair, and aren't used twice" {
  expect paired("pie cake", "pie tart") == ["ann-cake bo-tart"]
  expect paired("pie jam", "jam pie") == ["ann-pie bo-jam"]
  expect paired("pie jam", "pie bun ice") == ["ann-pie bo-bun", "ann-jam bo-ice"]
}

test "pairs that repeat an answer, or bring in a third writer, aren't a set" {
  (anns, bos) = (entries("ann", "pie cake"), entries("bo", "jam tart"))
  pairs = best_pairs(anns, bos)
  expect is_set(pairs, "ann", "bo")
  expect not is_set(pairs + best_pairs(entries("ann", "bun"), entries("bo", "pie")), "ann", "bo")
  expect not is_set(pairs + best_pairs(entries("ann", "bun"), entries("cy", "ice")), "ann", "bo")
  expect not is_set(best_pairs(entries("ann", "pie jam cake tart"), []), "ann", "ann")
}

test "a writer who is one answer short is told which lengths would do" {
  expect missing("pie cake", "jam fudge") == [4, 5]
  expect missing("", "pie jam cake") == [4]
  expect missing("", "pie jam cake tart") == [3, 4]
  expect missing("pie", "cake").is_empty()
}

// ## Against a search that tries everything

type Word = pie | jam | bun | ice | gum | cake | tart | flan | fudge | scone

// The most pairs that `chosen` can grow to from `pool`, or 0 if no choice has both writers.
fn most_pairs(pool: [Entry], chosen: [Entry]) -> Int {
  first = pool.first() else {
    has_both = chosen.any(it => it.author_id == "ann") and chosen.any(it => it.author_id == "bo")
    return if has_both { chosen.size / 2 } else { 0 }
  }

  var most = most_pairs(pool[1..], chosen)
  for second in pool[1..] {
    more = chosen + [first, second]
    is_distinct = Set.of(more.map(it => it.fingerprint)).size == more.size
    if is_distinct and first.length == second.length {
      most = max(most, most_pairs(pool[1..], more))
    }
  }

  most
}

fn some_entries(author_id: Str, words: [Word]) -> List<Entry> {
  chosen = Word.all.filter(word => words[..min(words.size, 6)].has(word))
  entries(author_id, chosen.map(word => word.name).join(" "))
}

test "the matcher finds a set whenever there is one, and the largest" (
  anns: List<Word>,
  bos: List<Word>,
) {
  (mine, theirs) = (some_entries("ann", anns), some_entries("bo", bos).reversed())
  most = most_pairs(mine + theirs, [])
  for pairs in [best_pairs(mine, theirs), best_pairs(theirs, mine)] {
    expect is_set(pairs, "ann", "bo") == (most >= 2)
    if most >= 2 { expect pairs.size == most }
  }
}

test "a hint has just the lengths at which a new answer would make a set" (
  anns: List<Word>,
  bos: List<Word>,
) {
  (mine, theirs) = (some_entries("ann", anns[..min(anns.size, 3)]), some_entries("bo", bos))
  new_words = entries("ann", "nut mint torte sorbet")
  helpful = new_words.filter(word => most_pairs(mine + [word] + theirs, []) >= 2)
  hinted = missing_lengths("ann", mine, "bo", theirs).filter(length => length <= 6)
  expect hinted == helpful.map(word => word.length)
}
