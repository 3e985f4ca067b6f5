type Length = Int where 3 <= it <= 21

fn pair_of(length: Int) -> ShownPair {
  answer = ShownAnswer { id: "", length, is_yellow: true, words: none }
  ShownPair { first: answer, second: answer, may_drop: false }
}

test "a grid is only Sunday's size if the set needs that" {
  expect sketch_of([15, 9, 9].map(pair_of)).size == 15
  expect sketch_of([16, 9].map(pair_of)).size == 21
  expect sketch_of([9, 9, 8, 8].map(pair_of)).size == 21
}

test "a sketch fits its grid, has no overlaps, and is the same upside down" (
  lengths: List<Length>,
) {
  Sketch { size, placed, blocks } = sketch_of(lengths.map(length => pair_of(length)))
  var squares = List<Spot>()
  for Placed { answer, at } in placed {
    for offset in 0..answer.length { squares.push(Spot { ..at, column: at.column + offset }) }
  }

  expect placed.size == 2 * min(lengths.size, 4)
  expect Set.of(squares + blocks).size == squares.size + blocks.size
  for spots in [squares, blocks] {
    for Spot { row, column } in spots {
      expect 0 <= row < size and 0 <= column < size
      expect spots.has(Spot { row: size - 1 - row, column: size - 1 - column })
    }
  }
}

fn blocks_for(lengths: [Int]) -> List<(Int, Int)> {
  sketch_of(lengths.map(pair_of)).blocks.map(it => (it.row + 1, it.column + 1)).sorted()
}

test "a sketch blackens just the squares that would be left in short runs" {
  expect blocks_for([14, 11])
    == [(1, 15), (2, 15), (3, 15), (6, 4), (10, 12), (13, 1), (14, 1), (15, 1)]
  expect blocks_for([15, 15]).is_empty()

  // The square after the first block is too short a run, and so are the two above that one.
  expect blocks_for([13, 15]).filter(it => it.0 < 8)
    == [(1, 14), (1, 15), (2, 14), (2, 15), (3, 14), (3, 15)]
}

// Draws the rows and the columns as text, with # for a black square.
fn expect_no_short_run(lengths: [Int]) {
  Sketch { size, placed, blocks } = sketch_of(lengths.map(pair_of))
  var lines = List.filled(2 * size, List.filled(size, u8('.')))
  for Spot { row, column } in blocks {
    lines[row][column] = '#'
    lines[size + column][row] = '#'
  }

  for line in lines {
    for run in line.split('#') { expect run.size == 0 or run.size >= 3 }
  }

  for Placed { answer, at } in placed {
    expect not lines[at.row][at.column..at.column + answer.length].has('#')
  }
}

// A set's pairs come longest first, and only four are drawn.
test "no set's sketch has a run of one or two white squares, or a black one in an answer" {
  set_time_limit(2m)
  first = each(3..22)
  for second in 3..=first {
    expect_no_short_run([first, second])
    for third in 3..=second {
      expect_no_short_run([first, second, third])
      for fourth in 3..=third { expect_no_short_run([first, second, third, fourth]) }
    }
  }
}
