// A second opinion on the nudge, written from its rules' own words. It asks the bench whether it
// would take a run, and works out all the rest from lists of spots.
import random
import ./bench { Bench }
import ./helpers { random_tube }
import ./marks { Mark, Marks }
import ./puzzle { Puzzle }
import ./space { Heading, Run, Spot }
import ./tube { Tube }

pub data Position { bench: Bench, marks: Marks }

// Some of a random tube's runs and pins, and some true marks.
pub fn random_position(seed: Int) -> (Position, Tube) {
  answer = random_tube(seed, 14)
  var rng = random.new(seed)
  var bench = Bench(Puzzle(answer, [rng.below(30)])), marks = Marks(answer.grid)
  (runs_in_ten, marks_in_ten) = (rng.below(4), rng.below(4))
  for index, run in answer.runs {
    if rng.below(10) < runs_in_ten {
      bench.lay(index, run) catch _ { panic("an answer fits") }
    }
  }

  glass = answer.runs.flat_map(run => spots_of(run))
  for cell in answer.grid.spots(0) {
    if rng.below(10) < marks_in_ten {
      marks.set(cell, if glass.has(cell) { :glows } else { :dark })
    }
  }

  (Position { bench, marks }, answer)
}

pub fn spots_of(run: Run) -> List<Spot> {
  heading = run.heading() else panic("a run is straight")
  List.filled_by(run.length() + 1, step => run.from.moved(heading, step))
}

fn Position.marked(self, mark: Mark) -> List<Spot> {
  @marks.grid.spots(0).filter(cell => @marks.rows[cell.y][cell.x] == mark)
}

// Each spot on a layer that has tube, a pin or a "glows" mark, once.
pub fn Position.known(self, layer: Int) -> List<Spot> {
  all = @bench.laid().flat_map(run => spots_of(run))
    + @bench.puzzle.pins.filter_map(pin => pin)
    + @marked(:glows)
  @marks.grid.spots(layer).filter(spot => all.has(spot))
}

pub fn Position.out(self) -> List<Spot> {
  (known, counts) = (@known(0), @bench.puzzle.counts)
  @marks.grid.spots(0).filter(cell => {
    is_row_full = known.count(it => it.y == cell.y) == counts.rows[cell.y]
    is_column_full = known.count(it => it.x == cell.x) == counts.columns[cell.x]
    not known.has(cell) and (@marked(:dark).has(cell) or is_row_full or is_column_full)
  })
}

pub fn Position.with_run(self, index: Int, run: Run) -> Position {
  var bench = @bench
  bench.lay(index, run) catch _ { panic("the bench was asked first") }
  Position { bench, marks: @marks }
}

fn Position.is_place(self, index: Int, run: Run) -> Bool {
  if @bench.refusal(index, run) is not none { return false }
  after = @with_run(index, run)
  (known, puzzle) = (after.known(0), @bench.puzzle)
  not spots_of(run).any(spot => @marked(:dark).has(spot))
    and known.all(cell => known.count(it => it.y == cell.y) <= puzzle.counts.rows[cell.y])
    and known.all(cell => known.count(it => it.x == cell.x) <= puzzle.counts.columns[cell.x])
    and after.known(1).size <= puzzle.black_spots()
    and @is_within_reach(run.from, index, -1)
    and @is_within_reach(run.to, index, 1)
}

// Walks along the note from a run, until it comes to a pin or a laid run.
fn Position.is_within_reach(self, end: Spot, index: Int, step: Int) -> Bool {
  var next = index + step, between = 0
  loop {
    pin = @bench.puzzle.pins[if step > 0 { next } else { next + 1 }]
    laid = @bench.run(next).map(run => if step > 0 { run.from } else { run.to })
    if [pin, laid].filter_map(it => it).first() is some(goal) {
      steps = (goal.x - end.x).abs() + (goal.y - end.y).abs() + (goal.layer - end.layer).abs()
      return steps <= between
    }

    between += @bench.puzzle.lengths[next]
    next += step
  }
}

pub fn Position.places(self, index: Int) -> List<Run> {
  var places = List<Run>()
  for from in @marks.grid.spots(0) + @marks.grid.spots(1) {
    for heading in Heading.all {
      run = Run { from, to: from.moved(heading, @bench.puzzle.lengths[index]) }
      if @is_place(index, run) { places.push(run) }
    }
  }

  places
}

pub fn Position.unlaid(self) -> List<Int> {
  List.filled_by(@bench.runs.size, index => index).filter(index => @bench.runs[index] is none)
}

// Whether up to `count` runs beyond this one can be given places, one after another.
fn Position.goes_on(self, index: Int, step: Int, count: Int) -> Bool {
  next = index + step
  if count == 0 or not @unlaid().has(next) { return true }
  @places(next).any(run => @with_run(next, run).goes_on(next, step, count - 1))
}

pub type Step =
  | lay(index: Int, run: Run, dead_ends: List<Run>)
  | mark(glowing: List<Spot>, out: List<Spot>)

// The first of the nudge's reasons 2 to 4 that applies.
pub fn Position.step(self) -> Step? {
  all = @unlaid().map(index => (index, @places(index)))
  for (index, places) in all {
    if places.size == 1 { return :lay(index, places[0], []) }
  }

  (cells, counts, known, out) = (@marks.grid.spots(0), @bench.puzzle.counts, @known(0), @out())
  for number, count in counts.rows + counts.columns {
    rows = counts.rows.size
    along =
      cells.filter(cell => if number < rows { cell.y == number } else { cell.x == number - rows })
    left = along.filter(cell => not out.has(cell))
    if left.size == count and left.any(cell => not known.has(cell)) {
      return :mark(left.filter(cell => not known.has(cell)), along.filter(cell => out.has(cell)))
    }
  }

  for size in 2..=6 {
    for (index, places) in all {
      if places.size != size { continue }
      alive =
        places.filter(run => [1, -1].all(step => @with_run(index, run).goes_on(index, step, 3)))
      if alive.size == 1 {
        return :lay(index, alive[0], places.filter(run => run != alive[0]))
      }
    }
  }

  none
}
