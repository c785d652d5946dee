// A whole tube, as its designer bent it. Every puzzle is made from one.
import ./space { Grid, Heading, Run, Spot, is_straight }

// Why a run can't go where someone tried to put it.
pub type Refusal =
  | off_the_grid
  | wrong_length
  | not_square
  | occupied
  | misses_its_neighbor
  | misses_its_pin
  | blocks_a_pin

// The rule for any two runs of one tube, which are `gap` places apart on the note.
pub spec fn go_together(earlier: Run, later: Run, gap: Int) -> Bool {
  if gap == 1 {
    earlier.to == later.from and earlier.is_square_to(later)
  } else {
    not earlier.touches(later)
  }
}

pub fn clash(earlier: Run, later: Run, gap: Int) -> Refusal? {
  claim (result is none) == go_together(earlier, later, gap)

  if gap != 1 {
    return if earlier.touches(later) { :occupied } else { none }
  }

  if earlier.to != later.from { return :misses_its_neighbor }
  if earlier.is_square_to(later) { none } else { :not_square }
}

pub type Tube {
  pub readonly grid: Grid,
  pub readonly start: Spot,
  pub readonly runs: List<Run> = [],
}
  claim @grid.has(@start)
  claim @runs.is_empty() or @runs[0].from == @start
  claim every run in @runs {
    is_straight(run) and @grid.has(run.from) and @grid.has(run.to)
  }
  claim every later in 0..@runs.size {
    every earlier in 0..later { go_together(@runs[earlier], @runs[later], later - earlier) }
  }

pub fn Tube.new(grid: Grid, start: Spot) -> Tube {
  if not grid.has(start) { fail Refusal.off_the_grid }
  Tube { grid, start }
}

pub fn Tube.end(self) -> Spot { @runs.last()?.to else @start }

// Where each run begins, and then where the last one ends.
pub fn Tube.joints(self) -> List<Spot> {
  claim result.size == @runs.size + 1
  claim every index in 0..@runs.size {
    result[index] == @runs[index].from and result[index + 1] == @runs[index].to
  }

  [@start] + @runs.map(run => run.to)
}

// Bends the tube at its end, and adds a run.
pub fn Tube.add(edit self, heading: Heading, length: Int) {
  claim if fails { identical(self, old self) }

  if length < 1 { fail Refusal.wrong_length }
  run = Run { from: @end(), to: @end().moved(heading, length) }
  if not @grid.has(run.to) { fail Refusal.off_the_grid }
  for index, earlier in reverse @runs {
    if clash(earlier, run, @runs.size - index) is some(refusal) { fail refusal }
  }

  @runs.push(run)
}

// Adds one cell, either to the last run or round a new bend.
pub fn Tube.grow(edit self, heading: Heading) {
  claim if fails { identical(self, old self) }

  var grown = self, length = 1
  if @runs.last() is some(last) and last.heading() == heading {
    grown.drop_run()
    length += last.length()
  }

  grown.add(heading, length)
  self = grown
}

// Takes one cell off the end.
pub fn Tube.shrink(edit self) {
  last = @runs.last() else return
  @drop_run()
  if last.length() > 1 { @repeat(last, last.length() - 1) }
}

fn Tube.drop_run(edit self) { _ = @runs.pop() }

// Adds a run that goes the same way as one that's known to fit, and no further.
fn Tube.repeat(edit self, run: Run, length: Int) {
  heading = run.heading() else panic("a tube's runs are straight")
  @add(heading, length) catch _ { panic("this run fitted before") }
}

// The same tube, on the smallest grid that holds it.
pub fn Tube.cropped(self) -> Tube {
  var low = @start, high = @start
  for joint in @joints() {
    low = Spot { x: min(low.x, joint.x), y: min(low.y, joint.y) }
    high = Spot { x: max(high.x, joint.x), y: max(high.y, joint.y) }
  }

  grid = Grid { width: high.x - low.x + 1, height: high.y - low.y + 1 }
  start = Spot { ..@start, x: @start.x - low.x, y: @start.y - low.y }
  var cropped = Tube(grid, start) catch _ { panic("the start is one of the joints") }
  for run in @runs { cropped.repeat(run, run.length()) }
  cropped
}

// The number of cells in each row, and in each column, that have tube on their front layer.
pub data Counts { rows: List<Int>, columns: List<Int> }

// What the counts mean. A cell is counted once, however many runs reach it.
pub spec fn Counts.are_met_by(self, grid: Grid, runs: [Run]) -> Bool {
  @rows.size == grid.height
    and @columns.size == grid.width
    and (every y in 0..grid.height { @rows[y] == glowing_in_row(grid, runs, y) })
    and (every x in 0..grid.width { @columns[x] == glowing_in_column(grid, runs, x) })
}

pub spec fn glowing_in_row(grid: Grid, runs: [Run], y: Int) -> Int {
  range_list(0, grid.width).count(x => has_glass(runs, x, y, space.front))
}

pub spec fn glowing_in_column(grid: Grid, runs: [Run], x: Int) -> Int {
  range_list(0, grid.height).count(y => has_glass(runs, x, y, space.front))
}

pub spec fn has_glass(runs: [Run], x: Int, y: Int, layer: Int) -> Bool {
  any run in runs { space.passes_through(run, x, y, layer) }
}

pub fn glows(runs: [Run], x: Int, y: Int) -> Bool {
  claim result == has_glass(runs, x, y, space.front)

  runs.any(run => run.covers(Spot { x, y, layer: space.front }))
}

pub fn count_glowing(grid: Grid, runs: [Run]) -> Counts {
  claim result.are_met_by(grid, runs)

  xs = List.filled_by(grid.width, x => x)
  ys = List.filled_by(grid.height, y => y)
  Counts {
    rows: ys.map(y => xs.count(x => glows(runs, x, y))),
    columns: xs.map(x => ys.count(y => glows(runs, x, y))),
  }
}
