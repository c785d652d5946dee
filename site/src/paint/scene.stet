// All that a canvas shows, as a plain value, so that it's painted again only when that changes.
import ../input/dragging { Bendable }
import ../input/grip { Grip }
import ../input/session { Session }
import ../input/sketch { Sketch }
import ../rules/bench { Bench }
import ../rules/marks { Mark }
import ../rules/order { Glows }
import ../rules/reason { Reason }
import ../rules/space { Grid, Run, Spot }
import ../rules/tube { Counts, Tube }
import ./frame { Point }

pub type Scene = sign(tube: Tube, glows: Glows) | board(Board)

pub fn Scene.grid(self) -> Grid {
  match self {
    :sign(tube, _) => tube.grid
    :board(board) => board.grid
  }
}

pub data Pin { letter: Text, at: Spot }

// A sign that's still being made.
pub data Board {
  grid: Grid,
  runs: List<Run?>,
  pins: List<Pin>,
  wanted: Counts? = none,
  marks: List<List<Mark>> = [],
  clashes: List<Spot> = [],
  pencil: Spot? = none,
  reason: Reason? = none,
  loose_ends: List<Spot> = [],
  grip: Grip? = none,
  pulled_to: Point? = none,
  held: Run? = none,
  cursor: Spot? = none,
}

pub fn Board.of_bench(bench: Bench) -> Board {
  var pins = List<Pin>()
  for joint, pin in bench.puzzle.pins {
    if pin is some(at) and bench.puzzle.letter(joint) is some(letter) {
      pins.push(Pin { letter, at })
    }
  }

  Board { grid: bench.puzzle.grid, runs: bench.runs, pins }
}

pub fn Board.of_session(session: Session) -> Board {
  job = session.job
  board = Board {
    ..Board.of_bench(job.bench),
    wanted: job.bench.puzzle.counts,
    marks: session.marks.rows,
    clashes: session.marks.clashes(job.bench),
    reason: if session.nudge is some(:reason(found)) { found } else { none },
    loose_ends: job.tips().map(tip => tip.at),
  }

  // The pencil takes the flame's place.
  if session.pencil is some(pencil) { return Board { ..board, pencil: pencil.at } }
  Board {
    ..board,
    grip: job.grip(),
    pulled_to: session.pulled_to(),
    held: if job.hand is :holding(index) { job.bench.run(index) } else { none },
    cursor: if job.hand is :placing(_, at) { at } else { none },
  }
}

pub fn Board.of_sketch(sketch: Sketch) -> Board {
  start = sketch.tube.start
  Board {
    grid: sketch.tube.grid,
    runs: sketch.tube.runs.map(run => some(run)),
    pins: if sketch.is_placing { [] } else { [Pin { letter: "A", at: start }] },
    grip: sketch.grip(),
    cursor: if sketch.is_placing { start } else { none },
  }
}
