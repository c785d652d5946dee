// Turns a tube into a puzzle that has one answer, and no pin that it could do without.
import ./puzzle { Puzzle }
import ./solver
import ./tube { Tube }

// With every bend pinned there's just one answer. Each pin is then pulled out in turn, and put back
// only if that lets a second answer in. Pulling out later pins can't shut that answer out again, so
// every pin that's left is still needed at the end.
//
// This fails with `TooHard` sooner than leave in a pin that it isn't sure of.
pub fn set(shape: Tube, budget: Int = 10_000_000) -> Puzzle {
  var pinned = List<Int>(), tries_left = budget
  for bend in 1..shape.runs.size { pinned.push(bend) }
  for bend in 1..shape.runs.size {
    others = pinned.filter(it => it != bend)
    if solver.find_rival(Puzzle(shape, others), shape.runs, edit tries_left) is none {
      pinned = others
    }
  }

  Puzzle(shape, pinned)
}
