import ./helpers { every_answer, random_tube, tube_of }

test "the tube is the only answer, and each pin is needed for that" (seed: Int) {
  shape = random_tube(seed, 10)
  puzzle = set(shape)
  expect every_answer(puzzle) == [shape.runs]
  for bend in puzzle.pinned_bends() {
    others = puzzle.pinned_bends().filter(it => it != bend)
    expect every_answer(Puzzle(shape, others)).size > 1
  }
}

test "the counts settle a corner in front, but one behind needs a pin" {
  expect set(tube_of("3x3 0,0 R2 D2")).pinned_bends() == []
  expect set(tube_of("3x3 0,0 B R2 D2 F")).pinned_bends() == [2]
}
