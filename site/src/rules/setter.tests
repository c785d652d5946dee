import ./helpers { every_answer, random_sign, random_tube, tube_of }
import ./model

test "the tube is the only answer, and each pin is needed for that" (seed: Int) {
  shape = random_tube(seed, 10)
  puzzle = set(shape)
  expect every_answer(puzzle) == [shape.runs]
  for bend in puzzle.pinned_bends() {
    others = puzzle.pinned_bends().filter(it => it != bend)
    expect every_answer(Puzzle(shape, others)).size > 1
  }
}

test "the counts settle a corner in front, but one behind needs a pin" {
  expect set(tube_of("3x3 0,0 R2 D2")).pinned_bends() == []
  expect set(tube_of("3x3 0,0 B R2 D2 F")).pinned_bends() == [2]
}

test "signs of the studio's full size have one answer and no spare pin" {
  set_time_limit(2m)
  var settled = List<Puzzle>()
  for seed in 0..90 {
    shape = random_sign(seed)

    // Most scribbles this long are too tangled for so few tries.
    puzzle = set(shape, budget: 300_000) catch solver.TooHard {} { continue }
    model.expect_one_answer_and_no_spare_pin(shape, puzzle.pinned_bends())
    settled.push(puzzle)
  }

  expect settled.count(puzzle => puzzle.lengths.size == 48 and puzzle.pinned_bends().size > 0) >= 10
}
