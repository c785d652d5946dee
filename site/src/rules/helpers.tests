import random
import ./bench { Bench }
import ./design
import ./marks { Marks }
import ./puzzle { Puzzle }
import ./route
import ./space { Grid, Heading, Run, Spot }
import ./tube { Tube }

pub fn tube_of(text: Str) -> Tube { route.parse(text) else panic("{text} isn't a route") }

// Routes of the fewest runs that a studio sign can have, and of the most.
pub const shortest_sign = "10x10 2,3 R3 D2 L1"

pub const longest_sign =
  "10x10 6,6 D2 R3 B D1 L2 U1 L3 U1 L3 U3 R2 D2 L1 F L2 U1 R3 U3 R3 U2 R2 D5 L2 B U2 R1 "
    + "U2 L2 D2 L3 F U2 R1 B U1 R2 F L4 B L1 D1 F D3 B D3 F R2 D1"

// A row at a time, with o for glows and x for dark.
pub fn drawing(marks: Marks) -> List<Text> {
  marks.rows.map(row => row.map(mark => [".", "o", "x"][Int(mark)]).join(""))
}

// A tube that wanders about a small grid, with at least one run and at most `most_runs`.
pub fn random_tube(seed: Int, most_runs: Int) -> Tube {
  var rng = random.new(seed)
  grid = Grid { width: rng.between(2, 5), height: rng.between(2, 5) }
  start = Spot { x: rng.below(grid.width), y: rng.below(grid.height), layer: rng.below(2) }
  var shape = Tube(grid, start) catch _ { panic("the start is on the grid") }
  var tries = 0
  while shape.runs.is_empty() or (shape.runs.size < most_runs and tries < 100) {
    tries += 1
    shape.add(Heading.all[rng.below(6)], rng.between(1, 3)) catch _ { continue }
  }

  shape
}

// A tube of up to 48 runs on the studio's grid. It backs out of dead ends, so it's usually that
// long.
pub fn random_sign(seed: Int) -> Tube {
  var rng = random.new(seed)
  start = Spot { x: rng.below(10), y: rng.below(10), layer: rng.below(2) }
  var shape = Tube(design.grid, start) catch _ { panic("the start is on the grid") }
  for tries in 1..=3000 {
    if shape.runs.size == design.most_runs { break }
    if tries % 20 == 0 {
      for _ in 0..3 { shape.shrink() }
    }

    shape.add(Heading.all[rng.below(6)], rng.between(1, 5)) catch _ { continue }
  }

  shape
}

// Every answer to a puzzle, found the slow way: by trying each heading on the proved bench, and
// asking at the end whether the sign is lit. It shares no code with the solver's search.
pub fn every_answer(puzzle: Puzzle) -> List<List<Run>> { answers_from(Bench(puzzle), 0) }

fn answers_from(bench: Bench, index: Int) -> List<List<Run>> {
  if index == bench.runs.size {
    return if bench.is_lit() { [bench.laid()] } else { [] }
  }

  from = bench.joint(index) else panic("the run before this one is laid")
  var answers = List<List<Run>>()
  for heading in Heading.all {
    var next = bench
    run = Run { from, to: from.moved(heading, bench.puzzle.lengths[index]) }
    next.lay(index, run) catch _ { continue }
    answers.append(answers_from(next, index + 1))
  }

  answers
}
