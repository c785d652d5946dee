import ./helpers { random_sign, tube_of }

test "a tube can't go straight on, double back, leave the grid or cross itself" {
  var shape = tube_of("5x5 0,1 R3 D2 L1")
  expect shape.add(:left, 1) fails Refusal.not_square
  expect shape.add(:right, 1) fails Refusal.not_square
  expect shape.add(:down, 2) fails Refusal.off_the_grid
  expect shape.add(:dip, 2) fails Refusal.off_the_grid
  expect shape.add(:up, 3) fails Refusal.occupied
  expect shape.add(:up, 0) fails Refusal.wrong_length
  expect shape == tube_of("5x5 0,1 R3 D2 L1")
}

test "a tube can pass behind itself, and only its front cells are counted" {
  shape = tube_of("5x4 0,1 R3 D2 L1 B U3 F")
  expect shape.end() == Spot { x: 2, y: 0 }
  expect count_glowing(shape.grid, shape.runs)
    == Counts { rows: [1, 4, 1, 2], columns: [1, 1, 3, 3, 0] }
}

test "a tube grows and shrinks a cell at a time" {
  var shape = tube_of("4x4 0,0")
  for heading in [Heading.right, :right, :down, :dip] { shape.grow(heading) }
  expect shape == tube_of("4x4 0,0 R2 D1 B")
  expect shape.grow(:dip) fails Refusal.off_the_grid
  for _ in 0..3 { shape.shrink() }
  expect shape == tube_of("4x4 0,0 R1")
}

test "cropping slides a tube into the corner, and leaves each spot on its layer" {
  expect tube_of("9x9 5,4B L2 F U3 R4").cropped() == tube_of("5x4 2,3B L2 F U3 R4")
  expect tube_of("9x9 5,4 B").cropped() == tube_of("1x1 0,0 B")
  expect tube_of("9x9 5,4B").cropped() == tube_of("1x1 0,0B")
}

fn mirrored(path: Str) -> Tube {
  var shape = tube_of(path)
  shape.mirror()
  shape
}

test "a half on either side is mirrored, and the run that meets the mirror goes through it" {
  expect mirrored("10x10 1,1 D3 R2") == tube_of("10x10 1,1 D3 R4 U3")
  expect mirrored("10x10 8,1 D2 B L1 F D1 L2") == tube_of("10x10 8,1 D2 B L1 F D1 L4 U1 B L1 F U2")
  expect mirrored("10x10 2,3 U2 B R2") == tube_of("10x10 2,3 U2 B R4 F D2")
  expect mirrored("10x10 4,0B L1") == tube_of("10x10 4,0B L2")
  expect mirrored("10x10 4,4") == tube_of("10x10 4,4")
}

test "a reflection may reach either edge of the grid, but not pass it" {
  expect mirrored("10x10 1,0 D1 R4") == tube_of("10x10 1,0 D1 R8 U1")
  expect mirrored("10x10 8,0 D1 L4") == tube_of("10x10 8,0 D1 L8 U1")
  expect mirrored("10x10 0,0 D1 R5") fails MirrorRefusal.off_the_grid
  expect mirrored("10x10 9,0 D1 L5") fails MirrorRefusal.off_the_grid
  expect mirrored("10x10 3,0 L3 D1 R5") fails MirrorRefusal.off_the_grid

  // This one ends along the mirror as well.
  expect mirrored("10x10 0,0 R5 D1") fails MirrorRefusal.off_the_grid
}

test "a tube that's on the mirror anywhere but at its end isn't mirrored" {
  path = each(
    "1,1 R2 D2",           // It ends along the mirror.
    "1,1 R2 B",            // It ends with a dip.
    "3,1 L2 D2 R2",        // It starts on the mirror.
    "3,1B L2 F R2",        // It starts behind its end.
    "1,1 R2 D1 L2 D1 R2",  // It touches the mirror on the way.
    "5,1 L3 D2 R1",        // It crosses the mirror.
  )
  expect mirrored("10x10 {path}") fails MirrorRefusal.on_the_mirror
}

// Every spot of a tube, in order.
fn cells_of(take shape: Tube) -> List<Spot> {
  var cells: List<Spot> = [shape.end()]
  while not shape.runs.is_empty() {
    shape.shrink()
    cells.insert(0, shape.end())
  }

  cells
}

// Does what the player used to: counts out the second half, and bends it a cell at a time.
fn mirrored_by_hand(take shape: Tube) -> Tube {
  flame = shape.end()
  images = cells_of(shape).reversed().map(cell => Spot { ..cell, x: flame.x + (flame.x - cell.x) })
  if images.any(image => not 0 <= image.x < shape.grid.width) { fail MirrorRefusal.off_the_grid }
  for image in images[1..] {
    heading = Heading.all.first_where(it => shape.end().moved(it, 1) == image) else {
      panic("each cell is next to the last")
    }

    shape.grow(heading) catch _ { fail MirrorRefusal.on_the_mirror }
  }

  shape
}

fn expect_as_by_hand(half: Tube) {
  var shape = half
  shape.mirror() catch refusal {
    expect shape == half
    expect mirrored_by_hand(half) fails refusal
    return
  }

  expect shape == mirrored_by_hand(half)
}

fn expect_all_as_by_hand(half: Tube, more_cells: Int) {
  expect_as_by_hand(half)
  if more_cells == 0 { return }
  for heading in Heading.all {
    var longer = half
    longer.grow(heading) catch _ { continue }
    expect_all_as_by_hand(longer, more_cells - 1)
  }
}

test "every short tube is mirrored, or refused, just as it would be by hand" {
  expect_all_as_by_hand(tube_of("6x3 {each(0..6)},1"), 6)
}

test "a long tube is mirrored, or refused, just as it would be by hand" (seed: Int) {
  var half = random_sign(seed)
  while not half.runs.is_empty() {
    expect_as_by_hand(half)
    half.shrink()
  }
}
