// What pulling out one pin does to the answers.
part of setter

proof fn all_pins_leave_one_answer(puzzle: Puzzle, answer: [Run]) {
  require puzzle.is_answer(answer) and every pin in puzzle.pins { pin is not none }
  claim has_one_answer(puzzle, answer)
}

spec fn is_freed(puzzle: Puzzle, looser: Puzzle, bend: Int) -> Bool {
  looser.grid == puzzle.grid
    and looser.lengths == puzzle.lengths
    and looser.counts == puzzle.counts
    and 0 <= bend < puzzle.pins.size
    and looser.pins == puzzle.pins.with_item_at(bend, none)
}

proof fn only_one_pin_differs(puzzle: Puzzle, looser: Puzzle, shape: Tube, bend: Int) {
  require puzzle.is_made_from(shape) and looser.is_made_from(shape) and 0 < bend < shape.runs.size
  require every joint in 1..shape.runs.size {
    (looser.pins[joint] is none) == (joint == bend or puzzle.pins[joint] is none)
  }

  claim is_freed(puzzle, looser, bend)
}

proof fn a_needed_pin_stays_needed(
  puzzle: Puzzle,
  looser: Puzzle,
  answer: [Run],
  pinned: Int,
  freed: Int,
) {
  require is_freed(puzzle, looser, freed) and needs_pin(puzzle, pinned, answer)
  claim needs_pin(looser, pinned, answer)
}
