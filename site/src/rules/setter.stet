// Turns a tube into a puzzle that has one answer, and no pin that it could do without.
import ./puzzle { Puzzle }
import ./solver
import ./space { Run }
import ./tube { Tube }

part proofs/pins

// With every bend pinned there's just one answer. Each pin is then pulled out in turn, and put back
// only if that lets a second answer in. Pulling out later pins can't shut that answer out again, so
// every pin that's left is still needed at the end.
//
// This fails with `TooHard` sooner than leave in a pin that it isn't sure of.
pub fn set(shape: Tube, budget: Int = 10_000_000) -> Puzzle {
  claim if succeeds {
    result.is_made_from(shape) and has_one_answer(result, shape.runs)
  }

  claim if succeeds {
    every bend in 1..shape.runs.size {
      if result.pins[bend] is not none { needs_pin(result, bend, shape.runs) }
    }
  }

  var pinned = List<Int>(), tries_left = budget
  for bend in 1..shape.runs.size { pinned.push(bend) }
  var puzzle = Puzzle(shape, pinned)
  proof all_pins_leave_one_answer(puzzle, shape.runs)
  for bend in 1..shape.runs.size {
    invariant puzzle.is_made_from(shape) and has_one_answer(puzzle, shape.runs)
    invariant every joint in 1..shape.runs.size {
      (puzzle.pins[joint] is not none) == pinned.has(joint)
    }

    invariant every earlier in 1..min(bend, shape.runs.size) {
      if pinned.has(earlier) { needs_pin(puzzle, earlier, shape.runs) }
    }

    others = pinned.filter(it => it != bend)
    looser = Puzzle(shape, others)
    proof only_one_pin_differs(puzzle, looser, shape, bend)
    if solver.find_rival(looser, shape.runs, edit tries_left) is some(rival) {
      prove puzzle.is_answer_with(puzzle.pins.with_item_at(bend, none), rival)
    } else {
      prove every earlier in 1..bend {
        if needs_pin(puzzle, earlier, shape.runs) { needs_pin(looser, earlier, shape.runs) }
      } by {
        a_needed_pin_stays_needed(puzzle, looser, shape.runs, earlier, bend)
      }

      (pinned, puzzle) = (others, looser)
    }
  }

  puzzle
}

spec fn has_one_answer(puzzle: Puzzle, answer: [Run]) -> Bool {
  every runs: List<Run> { puzzle.is_answer(runs) == (runs == answer) }
}

// There would be another answer if this bend were freed.
spec fn needs_pin(puzzle: Puzzle, bend: Int, answer: [Run]) -> Bool {
  0 <= bend < puzzle.pins.size and any rival: List<Run> {
    rival != answer and puzzle.is_answer_with(puzzle.pins.with_item_at(bend, none), rival)
  }
}
