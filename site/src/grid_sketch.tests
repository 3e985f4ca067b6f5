type Length = Int where 3 <= it <= 21

fn pair_of(length: Int) -> ShownPair {
  answer = ShownAnswer { id: "", length, is_yellow: true, words: none }
  ShownPair { first: answer, second: answer, may_drop: false }
}

test "a grid is only Sunday's size if the set needs that" {
  expect sketch_of([15, 9, 9].map(pair_of)).size == 15
  expect sketch_of([16, 9].map(pair_of)).size == 21
  expect sketch_of([9, 9, 8, 8].map(pair_of)).size == 21
}

test "a sketch fits its grid, has no overlaps, and is the same upside down" (
  lengths: List<Length>,
) {
  Sketch { size, placed, blocks } = sketch_of(lengths.map(length => pair_of(length)))
  var squares = List<Spot>()
  for Placed { answer, at } in placed {
    for offset in 0..answer.length { squares.push(Spot { ..at, column: at.column + offset }) }
  }

  expect placed.size == 2 * min(lengths.size, 4)
  expect Set.of(squares + blocks).size == squares.size + blocks.size
  for spots in [squares, blocks] {
    for Spot { row, column } in spots {
      expect 0 <= row < size and 0 <= column < size
      expect spots.has(Spot { row: size - 1 - row, column: size - 1 - column })
    }
  }
}
