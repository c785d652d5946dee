// A whole tube, as its designer bent it. Every puzzle is made from one.
import ./space { Grid, Heading, Run, Spot, is_straight }

part mirror, proofs/mirror

// Why a run can't go where someone tried to put it.
pub type Refusal =
  | off_the_grid
  | wrong_length
  | not_square
  | occupied
  | misses_its_neighbor
  | misses_its_pin
  | blocks_a_pin

// The rule for any two runs of one tube, which are `gap` places apart on the note.
pub spec fn go_together(earlier: Run, later: Run, gap: Int) -> Bool {
  if gap == 1 {
    earlier.to == later.from and earlier.is_square_to(later)
  } else {
    not earlier.touches(later)
  }
}

// Why two such runs can't both be laid, if they can't.
pub fn refusal_between(earlier: Run, later: Run, gap: Int) -> Refusal? {
  claim (result is none) == go_together(earlier, later, gap)

  if gap != 1 {
    return if earlier.touches(later) { :occupied } else { none }
  }

  if earlier.to != later.from { return :misses_its_neighbor }
  if earlier.is_square_to(later) { none } else { :not_square }
}

pub type Tube {
  pub readonly grid: Grid,
  pub readonly start: Spot,
  pub readonly runs: List<Run> = [],
}
  claim @grid.has(@start)
  claim @runs.is_empty() or @runs[0].from == @start
  claim every run in @runs {
    is_straight(run) and @grid.has(run.from) and @grid.has(run.to)
  }
  claim every later in 0..@runs.size {
    every earlier in 0..later { go_together(@runs[earlier], @runs[later], later - earlier) }
  }

pub fn Tube.new(grid: Grid, start: Spot) -> Tube {
  claim succeeds == grid.has(start)
  claim if succeeds {
    result.grid == grid and result.start == start and result.runs.is_empty()
  }

  if not grid.has(start) { fail Refusal.off_the_grid }
  Tube { grid, start }
}

pub fn Tube.end(self) -> Spot {
  claim result == if @runs.is_empty() { @start } else { @runs[@runs.size - 1].to }

  @runs.last()?.to else @start
}

// Where each run begins, and then where the last one ends.
pub fn Tube.joints(self) -> List<Spot> {
  claim result.size == @runs.size + 1
  claim every index in 0..@runs.size {
    result[index] == @runs[index].from and result[index + 1] == @runs[index].to
  }

  [@start] + @runs.map(run => run.to)
}

pub spec fn Tube.has_room_for(self, run: Run) -> Bool {
  @grid.has(run.to)
    and every index, earlier in @runs { go_together(earlier, run, @runs.size - index) }
}

// Bends the tube at its end, and adds a run.
pub fn Tube.add(edit self, heading: Heading, length: Int) {
  spec asked = Run { from: (old self).end(), to: (old self).end().moved(heading, length) }
  claim succeeds == (length >= 1 and (old self).has_room_for(asked))
  claim if fails { identical(self, old self) } else { @runs == old @runs + [asked] }
  claim @grid == old @grid and @start == old @start

  if length < 1 { fail Refusal.wrong_length }
  run = Run { from: @end(), to: @end().moved(heading, length) }
  if not @grid.has(run.to) { fail Refusal.off_the_grid }
  for index, earlier in reverse @runs {
    if refusal_between(earlier, run, @runs.size - index) is some(refusal) { fail refusal }
  }

  @runs.push(run)
}

// Adds one cell, either to the last run or round a new bend.
pub fn Tube.grow(edit self, heading: Heading) {
  spec next = (old self).end().moved(heading, 1)
  claim succeeds == (@grid.has(next) and not has_glass(old @runs, next.x, next.y, next.layer))
  claim if fails { identical(self, old self) } else { is_one_cell_longer(self, old self) }
  claim if succeeds { @end() == next }

  var grown = self, length = 1
  if @runs.last() is some(last) and last.heading() == heading {
    grown.drop_run()
    length += last.length()
  }

  grown.add(heading, length)
  self = grown
}

// Takes one cell off the end.
pub fn Tube.shrink(edit self) {
  claim if (old @runs).is_empty() {
    identical(self, old self)
  } else {
    is_one_cell_longer(old self, self)
  }

  claim never panics

  last = @runs.last() else return
  @drop_run()
  prove @end() == last.from
  prove if last.length() > 1 and last.heading() is some(heading) {
    shorter = Run { from: last.from, to: last.from.moved(heading, last.length() - 1) }
    shorter.heading() == heading
      and (every spot: Spot {
        if shorter.covers(spot) { last.covers(spot) }
      })
      and @has_room_for(shorter)
  }

  if last.length() > 1 { @repeat(last, last.length() - 1) }
}

// The two tubes are the same, except that the longer one goes a step further. That's either a new
// run of 1, or one more step of the last run.
spec fn is_one_cell_longer(longer: Tube, shorter: Tube) -> Bool {
  last = longer.runs.last() else return false
  kept = longer.runs[..longer.runs.size - 1]
  step = Run { from: shorter.end(), to: last.to }
  longer.grid == shorter.grid
    and longer.start == shorter.start
    and step.length() == 1
    and last.covers(step.from)
    and shorter.runs == if last == step { kept } else { kept + [Run { ..last, to: step.from }] }
}

fn Tube.drop_run(edit self) { _ = @runs.pop() }

// Adds a run that goes the same way as one that's known to fit, and no further.
fn Tube.repeat(edit self, run: Run, length: Int) {
  claim run.heading() is some(heading)
    and @runs
      == old @runs + [Run { from: (old self).end(), to: (old self).end().moved(heading, length) }]
  claim @grid == old @grid and @start == old @start

  heading = run.heading() else panic("a tube's runs are straight")
  @add(heading, length) catch _ { panic("this run fitted before") }
}

// The same tube, on the smallest grid that holds it.
pub fn Tube.cropped(self) -> Tube {
  claim result.has_the_shape_of(self)
  claim result.reaches(spot => spot.x == 0)
    and result.reaches(spot => spot.x == result.grid.width - 1)
  claim result.reaches(spot => spot.y == 0)
    and result.reaches(spot => spot.y == result.grid.height - 1)
  claim never panics

  var low = @start, high = @start
  for at, joint in @joints() {
    invariant every spot in @joints()[..at] {
      low.x <= spot.x <= high.x and low.y <= spot.y <= high.y
    }

    invariant low.x <= @start.x <= high.x and low.y <= @start.y <= high.y
    invariant @reaches(spot => spot.x == low.x) and @reaches(spot => spot.x == high.x)
    invariant @reaches(spot => spot.y == low.y) and @reaches(spot => spot.y == high.y)

    low = Spot { x: min(low.x, joint.x), y: min(low.y, joint.y) }
    high = Spot { x: max(high.x, joint.x), y: max(high.y, joint.y) }
  }

  grid = Grid { width: high.x - low.x + 1, height: high.y - low.y + 1 }
  start = Spot { ..@start, x: @start.x - low.x, y: @start.y - low.y }
  var cropped = Tube(grid, start) catch _ { panic("the start is one of the joints") }
  for at, run in @runs {
    invariant cropped.grid == grid and cropped.start == start and cropped.runs.size == at
    invariant every index in 0..at {
      is_slid(cropped.runs[index].from, @runs[index].from, -low.x, -low.y)
        and is_slid(cropped.runs[index].to, @runs[index].to, -low.x, -low.y)
    }

    spec slid = Run {
      from: cropped.end(),
      to: Spot { ..run.to, x: run.to.x - low.x, y: run.to.y - low.y },
    }

    prove is_slid(slid.from, run.from, -low.x, -low.y)
    prove run.heading() is some(heading) and slid.from.moved(heading, run.length()) == slid.to
    prove every index in 0..at { go_together(cropped.runs[index], slid, at - index) } by {
      sliding_keeps_the_rules(
        @runs[index],
        run,
        cropped.runs[index],
        slid,
        -low.x,
        -low.y,
        at - index,
      )
    }

    prove cropped.has_room_for(slid)
    cropped.repeat(run, run.length())
  }

  cropped
}

// One tube is the other, slid across the grid. Nothing is turned, stretched or put on another
// layer.
pub spec fn Tube.has_the_shape_of(self, other: Tube) -> Bool {
  (dx, dy) = (@start.x - other.start.x, @start.y - other.start.y)
  is_slid(@start, other.start, dx, dy)
    and @runs.size == other.runs.size
    and every index, run in @runs {
      is_slid(run.from, other.runs[index].from, dx, dy)
        and is_slid(run.to, other.runs[index].to, dx, dy)
    }
}

spec fn is_slid(spot: Spot, was: Spot, dx: Int, dy: Int) -> Bool {
  spot.x == was.x + dx and spot.y == was.y + dy and spot.layer == was.layer
}

proof fn sliding_keeps_the_rules(
  a: Run,
  b: Run,
  slid_a: Run,
  slid_b: Run,
  dx: Int,
  dy: Int,
  gap: Int,
) {
  require is_slid(slid_a.from, a.from, dx, dy) and is_slid(slid_a.to, a.to, dx, dy)
  require is_slid(slid_b.from, b.from, dx, dy) and is_slid(slid_b.to, b.to, dx, dy)
  require go_together(a, b, gap)
  claim go_together(slid_a, slid_b, gap)
}

spec fn Tube.reaches(self, is_on_edge: fn(Spot) -> Bool) -> Bool {
  is_on_edge(@start) or any run in @runs { is_on_edge(run.to) }
}

// The number of cells in each row, and in each column, that have tube on their front layer.
pub data Counts { rows: List<Int>, columns: List<Int> }

// What the counts mean. A cell is counted once, however many runs reach it.
pub spec fn Counts.are_met_by(self, grid: Grid, runs: [Run]) -> Bool {
  @rows.size == grid.height
    and @columns.size == grid.width
    and (every y in 0..grid.height { @rows[y] == glowing_in_row(grid, runs, y) })
    and (every x in 0..grid.width { @columns[x] == glowing_in_column(grid, runs, x) })
}

pub spec fn glowing_in_row(grid: Grid, runs: [Run], y: Int) -> Int {
  range_list(0, grid.width).count(x => has_glass(runs, x, y, space.front))
}

pub spec fn glowing_in_column(grid: Grid, runs: [Run], x: Int) -> Int {
  range_list(0, grid.height).count(y => has_glass(runs, x, y, space.front))
}

pub spec fn has_glass(runs: [Run], x: Int, y: Int, layer: Int) -> Bool {
  any run in runs { space.passes_through(run, x, y, layer) }
}

pub fn glows(runs: [Run], x: Int, y: Int) -> Bool {
  claim result == has_glass(runs, x, y, space.front)

  runs.any(run => run.covers(Spot { x, y, layer: space.front }))
}

pub fn count_glowing(grid: Grid, runs: [Run]) -> Counts {
  claim result.are_met_by(grid, runs)

  xs = List.filled_by(grid.width, x => x)
  ys = List.filled_by(grid.height, y => y)
  Counts {
    rows: ys.map(y => xs.count(x => glows(runs, x, y))),
    columns: xs.map(x => ys.count(y => glows(runs, x, y))),
  }
}
