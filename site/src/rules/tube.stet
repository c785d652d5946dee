// A whole tube, as its designer bent it. Every puzzle is made from one.
import ./space { Grid, Heading, Run, Spot, is_straight }

// Why a run can't go where someone tried to put it.
pub type Refusal =
  | off_the_grid
  | wrong_length
  | not_square
  | occupied
  | misses_its_neighbor
  | misses_its_pin
  | blocks_a_pin

// The rule for any two runs of one tube, which are `gap` places apart on the note.
pub spec fn go_together(earlier: Run, later: Run, gap: Int) -> Bool {
  if gap == 1 {
    earlier.to == later.from and earlier.is_square_to(later)
  } else {
    not earlier.touches(later)
  }
}

pub fn clash(earlier: Run, later: Run, gap: Int) -> Refusal? {
  claim (result is none) == go_together(earlier, later, gap)

  if gap != 1 {
    return if earlier.touches(later) { :occupied } else { none }
  }

  if earlier.to != later.from { return :misses_its_neighbor }
  if earlier.is_square_to(later) { none } else { :not_square }
}

pub type Tube {
  pub readonly grid: Grid,
  pub readonly start: Spot,
  pub readonly runs: List<Run> = [],
}
  claim @grid.has(@start)
  claim @runs.is_empty() or @runs[0].from == @start
  claim every run in @runs {
    is_straight(run) and @grid.has(run.from) and @grid.has(run.to)
  }
  claim every later in 0..@runs.size {
    every earlier in 0..later { go_together(@runs[earlier], @runs[later], later - earlier) }
  }

pub fn Tube.new(grid: Grid, start: Spot) -> Tube {
  if not grid.has(start) { fail Refusal.off_the_grid }
  Tube { grid, start }
}

pub fn Tube.end(self) -> Spot { @runs.last()?.to else @start }

// Where each run begins, and then where the last one ends.
pub fn Tube.joints(self) -> List<Spot> { [@start] + @runs.map(run => run.to) }

// Bends the tube at its end, and adds a run.
pub fn Tube.add(edit self, heading: Heading, length: Int) {
  claim if fails { identical(self, old self) }

  if length < 1 { fail Refusal.wrong_length }
  run = Run { from: @end(), to: @end().moved(heading, length) }
  if not @grid.has(run.to) { fail Refusal.off_the_grid }
  for index, earlier in reverse @runs {
    if clash(earlier, run, @runs.size - index) is some(refusal) { fail refusal }
  }

  @runs.push(run)
}

// The number of cells in each row, and in each column, that have tube on their front layer.
pub data Counts { rows: List<Int>, columns: List<Int> }

pub fn glows(runs: [Run], x: Int, y: Int) -> Bool {
  runs.any(run => run.covers(Spot { x, y, layer: space.front }))
}

pub fn count_glowing(grid: Grid, runs: [Run]) -> Counts {
  xs = List.filled_by(grid.width, x => x)
  ys = List.filled_by(grid.height, y => y)
  Counts {
    rows: ys.map(y => xs.count(x => glows(runs, x, y))),
    columns: xs.map(x => ys.count(y => glows(runs, x, y))),
  }
}
