import ./helpers { every_answer, random_tube, tube_of }
import ./model

test "a rival is found exactly when the slow search finds one" (seed: Int, pinned: List<u8>) {
  shape = random_tube(seed, 10)
  puzzle = Puzzle(shape, pinned.map(bend => Int(bend)))
  rivals = every_answer(puzzle).filter(answer => answer != shape.runs)
  expect model.count_answers(shape, puzzle.pinned_bends()) == min(rivals.size + 1, 2)
  var budget = 1_000_000
  match find_rival(puzzle, shape.runs, edit budget) {
    some(rival) => expect rivals.has(rival)
    none => expect rivals.is_empty()
  }
}

test "a detour behind the sign is a rival, though the same cells glow" {
  shape = tube_of("3x3 0,0 B R2 D2 F")
  var budget = 100
  expect find_rival(Puzzle(shape, []), shape.runs, edit budget) == tube_of("3x3 0,0 B D2 R2 F").runs
}

test "a search that runs out of tries says so, and doesn't call the puzzle unique" {
  shape = tube_of("3x3 0,0 R2 D2")
  var budget = 1
  expect find_rival(Puzzle(shape, []), shape.runs, edit budget) fails TooHard {}
}
