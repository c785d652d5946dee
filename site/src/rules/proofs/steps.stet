// Each step of a tube takes at most one more spot. So no answer has more black than the note says,
// and the rest of an answer can't light more cells than it has steps.
import ../puzzle { Puzzle }
import ../space { Grid, Heading, Run, Spot, back, front }
import ../tube { go_together, has_glass }

pub spec fn glass_in(grid: Grid, runs: [Run], y: Int, layer: Int) -> Int {
  range_list(0, grid.width).count(x => has_glass(runs, x, y, layer))
}

pub spec fn glass_on(grid: Grid, runs: [Run], layer: Int) -> Int {
  range_list(0, grid.height).sum(y => glass_in(grid, runs, y, layer))
}

spec fn glass(grid: Grid, runs: [Run]) -> Int {
  glass_on(grid, runs, front) + glass_on(grid, runs, back)
}

pub proof fn an_answer_has_no_more_black(puzzle: Puzzle, answer: [Run]) {
  require puzzle.is_answer(answer) and answer.size > 0
  claim glass_on(puzzle.grid, answer, back) <= puzzle.lengths.sum() + 1 - puzzle.counts.rows.sum()

  grid = puzzle.grid
  the_rest_takes_its_steps(puzzle, answer, 0)
  prove glass(grid, answer[..0]) == 0
  prove puzzle.counts.rows == range_list(0, grid.height).map(y => glass_in(grid, answer, y, front))
}

pub proof fn the_rest_lights_few_cells(puzzle: Puzzle, answer: [Run], laid: Int) {
  require puzzle.is_answer(answer) and 0 < laid <= answer.size
  claim glass_on(puzzle.grid, answer, front)
    <= glass_on(puzzle.grid, answer[..laid], front) + puzzle.lengths[laid..].sum()

  the_rest_takes_its_steps(puzzle, answer, laid)

  // The rest can't make room in front by giving up spots on the back layer.
  prove every y in 0..puzzle.grid.height {
    glass_in(puzzle.grid, answer[..laid], y, back) <= glass_in(puzzle.grid, answer, y, back)
  }
}

// The first run takes the spot that it starts from, too.
proof fn the_rest_takes_its_steps(puzzle: Puzzle, answer: [Run], laid: Int) {
  require puzzle.is_answer(answer) and 0 <= laid <= answer.size
  claim glass(puzzle.grid, answer)
    <= glass(puzzle.grid, answer[..laid]) + puzzle.lengths[laid..].sum() + Int(laid == 0)
  decreases answer.size - laid

  if laid < answer.size {
    the_rest_takes_its_steps(puzzle, answer, laid + 1)
    run = answer[laid]
    if laid > 0 { prove go_together(answer[laid - 1], run, 1) }
    if run.heading() is some(heading) {
      a_run_takes_its_steps(puzzle.grid, answer[..laid], run, heading, run.length())
    }
  }
}

proof fn a_run_takes_its_steps(grid: Grid, runs: [Run], run: Run, heading: Heading, length: Int) {
  require grid.has(run.from) and grid.has(run.to)
  require 0 <= length <= grid.width + grid.height and run.to == run.from.moved(heading, length)
  claim glass(grid, runs + [run])
    <= glass(grid, runs) + length + Int(not has_glass(runs, run.from.x, run.from.y, run.from.layer))
  decreases length

  if length > 0 {
    shorter = Run { from: run.from, to: run.from.moved(heading, length - 1) }
    a_run_takes_its_steps(grid, runs, shorter, heading, length - 1)
    one_more_spot(grid, runs + [shorter], runs + [run], run.to, front)
    one_more_spot(grid, runs + [shorter], runs + [run], run.to, back)
  } else {
    one_more_spot(grid, runs, runs + [run], run.to, front)
    one_more_spot(grid, runs, runs + [run], run.to, back)
  }
}

proof fn one_more_spot(grid: Grid, before: [Run], after: [Run], spot: Spot, layer: Int) {
  require grid.has(spot) and front <= layer <= back
  require every x in 0..grid.width {
    every y in 0..grid.height {
      (x == spot.x and y == spot.y and layer == spot.layer)
        or has_glass(after, x, y, layer) == has_glass(before, x, y, layer)
    }
  }

  claim glass_on(grid, after, layer)
    <= glass_on(grid, before, layer)
      + Int(layer == spot.layer and not has_glass(before, spot.x, spot.y, layer))

  count_differs_at(
    range_list(0, grid.width),
    spot.x,
    x => has_glass(before, x, spot.y, layer),
    x => has_glass(after, x, spot.y, layer),
  )

  sum_differs_at(
    range_list(0, grid.height),
    spot.y,
    y => glass_in(grid, before, y, layer),
    y => glass_in(grid, after, y, layer),
  )
}
