import ./helpers { tube_of }

fn letters(puzzle: Puzzle) -> Text {
  List.filled_by(puzzle.pins.size, joint => puzzle.letter(joint) else "-").join("")
}

test "the pinned bends are lettered in order, between A and Z" {
  shape = tube_of("5x4 0,1 R3 D2 L1 B U3 F")
  expect letters(Puzzle(shape, [])) == "A-----Z"
  expect letters(Puzzle(shape, [5, 2, 3])) == "A-BC-DZ"
}

test "the longest sign has a letter for every bend" {
  shape = tube_of("20x20 0,0" + " R1 D1".repeat(12) + " B" + " L1 U1".repeat(11) + " L1")
  expect shape.runs.size == design.most_runs
  expect letters(Puzzle(shape, List.filled_by(48, bend => bend)))
    == "ABCDEFGHIJKLMNOPQRSTUVWXYbcdefghijklmnopqrstuvwxZ"
}
