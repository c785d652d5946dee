// All that a canvas shows, as a plain value, so that it's painted again only when that changes.
import ../rules/bench { Bench }
import ../rules/order { Glows }
import ../rules/space { Grid, Run, Spot }
import ../rules/tube { Counts, Tube }

pub type Scene = sign(tube: Tube, glows: Glows) | board(Board)

pub fn Scene.grid(self) -> Grid {
  match self {
    :sign(tube, _) => tube.grid
    :board(board) => board.grid
  }
}

pub data Pin { letter: Text, at: Spot }

// A sign that's still being made.
pub data Board { grid: Grid, runs: List<Run?>, pins: List<Pin>, wanted: Counts? = none }

pub fn Board.of_bench(bench: Bench) -> Board {
  var pins = List<Pin>()
  for joint, pin in bench.puzzle.pins {
    if pin is some(at) and bench.puzzle.letter(joint) is some(letter) {
      pins.push(Pin { letter, at })
    }
  }

  Board { grid: bench.puzzle.grid, runs: bench.runs, pins, wanted: bench.puzzle.counts }
}
