fn run(x: Int, y: Int, layer: Int, heading: Heading, length: Int) -> Run {
  from = Spot { x, y, layer }
  Run { from, to: from.moved(heading, length) }
}

test "a run knows the heading and the length that made it" (heading: Heading) {
  expect run(2, 3, front, heading, 4).heading() == heading
  expect run(2, 3, front, heading, 4).length() == 4
}

test "a run that slants or stays put has no heading" {
  expect Run { from: Spot { x: 0, y: 0 }, to: Spot { x: 1, y: 1 } }.heading() is none
  expect run(2, 3, front, :left, 0).heading() is none
}

test "runs that cross touch only if they're on the same layer" {
  expect run(0, 1, front, :right, 2).touches(run(1, 0, front, :down, 2))
  expect not run(0, 1, front, :right, 2).touches(run(1, 0, back, :down, 2))
  expect run(0, 1, front, :right, 2).touches(run(1, 1, back, :rise, 1))
}

test "a dip is square to a flat run, and not to a rise" {
  expect run(0, 0, front, :dip, 1).is_square_to(run(0, 0, back, :right, 2))
  expect not run(0, 0, front, :dip, 1).is_square_to(run(0, 0, back, :rise, 1))
}

test "a grid has two layers" {
  grid = Grid { width: 3, height: 2 }
  expect grid.has(Spot { x: 2, y: 1, layer: back })
  expect not grid.has(Spot { x: 2, y: 1, layer: back }.moved(:dip, 1))
  expect not grid.has(Spot { x: 3, y: 1 }) and not grid.has(Spot { x: 2, y: 2 })
}
