// A set, laid into an empty grid as a constructor would begin it.
import ../../share/letters
import ../../src/sets { ShownAnswer, ShownPair }

const daily_size = 15

// Rows and columns count from 0, at the top left.
data Spot { row: Int, column: Int }
data Placed { answer: ShownAnswer, at: Spot }

// `blocks` are the black squares.
data Sketch { size: Int, placed: List<Placed> = [], blocks: List<Spot> = [] }

// The rows for the first answer of each pair. They leave room for other words to cross them.
fn rows_for(size: Int, pair_count: Int) -> List<Int> {
  if size == daily_size {
    return if pair_count <= 2 { [2, 5] } else { [2, 4, 6] }
  }

  if pair_count <= 3 { [2, 5, 8] } else { [2, 4, 6, 8] }
}

// A grid looks the same when it's turned upside down, so a pair's second answer goes opposite its
// first. Pairs start from the left and the right in turn, and any that don't fit are left out.
fn sketch_of(pairs: [ShownPair]) -> Sketch {
  is_daily = pairs.size <= 3 and pairs.all(pair => pair.first.length <= daily_size)
  size = if is_daily { daily_size } else { letters.longest }
  var sketch = Sketch { size }
  for at, row in rows_for(size, pairs.size) {
    pair = pairs.get(at) else break
    spare = size - pair.first.length
    (column, block) = if at % 2 == 0 { (0, pair.first.length) } else { (spare, spare - 1) }
    sketch.placed.push(Placed { answer: pair.first, at: Spot { row, column } })
    sketch.placed.push(Placed {
      answer: pair.second,
      at: Spot { row: size - 1 - row, column: spare - column },
    })

    if spare > 0 {
      sketch.blocks.push(Spot { row, column: block })
      sketch.blocks.push(Spot { row: size - 1 - row, column: size - 1 - block })
    }
  }

  sketch.blacken_short_runs()
  sketch
}

// Blackening one run can leave another too short, so this goes on until none is. The rows that
// `rows_for` gives are far enough apart that an answer's square is never in one.
fn Sketch.blacken_short_runs(edit self) {
  var done = 0
  while done < @blocks.size {
    block = copy @blocks[done]
    for (down, across) in [(0, 1), (0, -1), (1, 0), (-1, 0)] {
      run = @run_beside(block, down, across)
      if run.size < letters.shortest { @blocks.append(run) }
    }

    done += 1
  }
}

// The white squares from a block to the next one, or to the edge, in one direction.
fn Sketch.run_beside(self, block: Spot, down: Int, across: Int) -> List<Spot> {
  var run = List<Spot>()
  for step in 1..@size {
    spot = Spot { row: block.row + step * down, column: block.column + step * across }
    if not (0 <= spot.row < @size and 0 <= spot.column < @size) or @blocks.has(spot) { break }
    run.push(spot)
  }

  run
}

pub view GridSketch(pairs: List<ShownPair>) {
  live sketch = sketch_of(pairs)
  live size = @sketch.size
  live shown_count = @sketch.placed.size / 2

  <section class="stack">
    <hgroup>
      <h2>"In the grid"</h2>
      <p>
        "One way to place "
        if @shown_count < pairs.size { "the {@shown_count} longest pairs" } else { "them" }
        " in a {@size} × {@size} puzzle."
      </p>
    </hgroup>
    <svg
      class="sketch"
      viewBox="0 0 {@size} {@size}"
      role="img"
      aria-label="The pairs, in opposite rows of a grid"
    >
      for placed in @sketch.placed key placed.answer.id { <SketchedAnswer placed={placed}/> }
      for at, block in @sketch.blocks key at {
        <rect class="block" x={block.column} y={block.row} width="1" height="1"/>
      }
      for line in 1..@size {
        <line x1="0" x2={@size} y1={line} y2={line}/>
        <line y1="0" y2={@size} x1={line} x2={line}/>
      }
    </svg>
  </section>
}

view SketchedAnswer(placed: Placed) {
  Placed { answer, at } = placed

  <rect
    class={if answer.is_yellow { "yellow" } else { "blue" }}
    x={at.column}
    y={at.row}
    width={answer.length}
    height="1"
  />
  for offset, letter in letters.letters_in(answer.words?.text else "").bytes key offset {
    <text x={F64(at.column + offset) + 0.5} y={F64(at.row) + 0.74}>"{Char(letter)}"</text>
  }
}
