import ./helpers { tube_of }

test "a tube can't go straight on, double back, leave the grid or cross itself" {
  var shape = tube_of("5x5 0,1 R3 D2 L1")
  expect shape.add(:left, 1) fails Refusal.not_square
  expect shape.add(:right, 1) fails Refusal.not_square
  expect shape.add(:down, 2) fails Refusal.off_the_grid
  expect shape.add(:dip, 2) fails Refusal.off_the_grid
  expect shape.add(:up, 3) fails Refusal.occupied
  expect shape.add(:up, 0) fails Refusal.wrong_length
  expect shape == tube_of("5x5 0,1 R3 D2 L1")
}

test "a tube can pass behind itself, and only its front cells are counted" {
  shape = tube_of("5x4 0,1 R3 D2 L1 B U3 F")
  expect shape.end() == Spot { x: 2, y: 0 }
  expect count_glowing(shape.grid, shape.runs)
    == Counts { rows: [1, 4, 1, 2], columns: [1, 1, 3, 3, 0] }
}

test "a tube grows and shrinks a cell at a time" {
  var shape = tube_of("4x4 0,0")
  for heading in [Heading.right, :right, :down, :dip] { shape.grow(heading) }
  expect shape == tube_of("4x4 0,0 R2 D1 B")
  expect shape.grow(:dip) fails Refusal.off_the_grid
  for _ in 0..3 { shape.shrink() }
  expect shape == tube_of("4x4 0,0 R1")
}

test "cropping slides a tube into the corner, and leaves each spot on its layer" {
  expect tube_of("9x9 5,4B L2 F U3 R4").cropped() == tube_of("5x4 2,3B L2 F U3 R4")
  expect tube_of("9x9 5,4 B").cropped() == tube_of("1x1 0,0 B")
  expect tube_of("9x9 5,4B").cropped() == tube_of("1x1 0,0B")
}
