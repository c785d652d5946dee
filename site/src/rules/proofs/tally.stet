// What the search's running counts mean.
part of solver

spec fn is_taken(taken: [Bool], grid: Grid, x: Int, y: Int, layer: Int) -> Bool {
  opaque
  taken.get((y * grid.width + x) * 2 + layer) == true
}

spec fn taken_in_row(taken: [Bool], grid: Grid, y: Int) -> Int {
  range_list(0, grid.width).count(x => is_taken(taken, grid, x, y, space.front))
}

spec fn taken_in_column(taken: [Bool], grid: Grid, x: Int) -> Int {
  range_list(0, grid.height).count(y => is_taken(taken, grid, x, y, space.front))
}

// Each row and column has its count left, less the cells that are taken in it.
spec fn is_tally(puzzle: Puzzle, taken: [Bool], rows_left: [Int], columns_left: [Int]) -> Bool {
  (grid, counts) = (puzzle.grid, puzzle.counts)
  taken.size == grid.width * grid.height * 2
    and rows_left.size == grid.height
    and counts.rows.size == grid.height
    and columns_left.size == grid.width
    and counts.columns.size == grid.width
    and (every y in 0..grid.height {
      rows_left[y] == counts.rows[y] - taken_in_row(taken, grid, y)
    })
    and (every x in 0..grid.width {
      columns_left[x] == counts.columns[x] - taken_in_column(taken, grid, x)
    })
    and rows_left.sum() == columns_left.sum()
}

spec fn changes_one_spot(
  before: [Bool],
  after: [Bool],
  grid: Grid,
  spot: Spot,
  is_now_taken: Bool,
) -> Bool {
  every x in 0..grid.width {
    every y in 0..grid.height {
      every layer in 0..2 {
        is_taken(after, grid, x, y, layer)
          == if x == spot.x and y == spot.y and layer == spot.layer {
            is_now_taken
          } else {
            is_taken(before, grid, x, y, layer)
          }
      }
    }
  }
}

proof fn one_spot_is_counted_once(
  before: [Bool],
  after: [Bool],
  grid: Grid,
  spot: Spot,
  change: Int,
) {
  require grid.has(spot) and changes_one_spot(before, after, grid, spot, change > 0)
  require change == if is_taken(before, grid, spot.x, spot.y, spot.layer) { -1 } else { 1 }
  claim every y in 0..grid.height {
    taken_in_row(after, grid, y)
      == taken_in_row(before, grid, y)
        + if y == spot.y and spot.layer == space.front { change } else { 0 }
  } by {
    count_differs_at(
      range_list(0, grid.width),
      spot.x,
      x => is_taken(before, grid, x, y, space.front),
      x => is_taken(after, grid, x, y, space.front),
    )
  }

  claim every x in 0..grid.width {
    taken_in_column(after, grid, x)
      == taken_in_column(before, grid, x)
        + if x == spot.x and spot.layer == space.front { change } else { 0 }
  } by {
    count_differs_at(
      range_list(0, grid.height),
      spot.y,
      y => is_taken(before, grid, x, y, space.front),
      y => is_taken(after, grid, x, y, space.front),
    )
  }
}

// The rows and the columns count the same cells.
proof fn rows_and_columns_agree(counts: Counts, grid: Grid, runs: [Run]) {
  require counts.are_met_by(grid, runs)
  claim counts.rows.sum() == counts.columns.sum()

  (xs, ys) = (range_list(0, grid.width), range_list(0, grid.height))
  sum_by_rows_or_columns(
    ys,
    xs,
    (y, x) => Int(has_glass(runs, x, y, space.front)),
    y => glowing_in_row(grid, runs, y),
    x => glowing_in_column(grid, runs, x),
  )
  prove counts.columns == xs.map(x => glowing_in_column(grid, runs, x))
}

spec fn Search.spots_left(self) -> Int { @rows_left.sum() + @black_left }

spec fn Search.has_the_task_of(self, other: Search) -> Bool {
  @puzzle == other.puzzle and @known == other.known and @goals == other.goals
}
