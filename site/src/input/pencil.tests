import random
import ../rules/helpers { drawing }

const small = Grid { width: 4, height: 3 }

fn marked(actions: [Action]) -> List<Text> {
  var pencil = Pencil(Spot { x: 0, y: 0 }), marks = Marks(small)
  for action in actions { pencil.apply(action, edit marks) }
  drawing(marks)
}

fn stroke(path: [(F64, F64)]) -> List<Action> {
  points = path.map(((x, y)) => Point { x, y })
  [Action.press(points[0])] + points[1..].map(point => Action.drag(point)) + [Action.release(none)]
}

test "taps take a cell from blank to glows to dark to blank" {
  tap = stroke([(1.4, 0.6), (1.3, 0.7)])
  expect marked(tap) == ["....", ".o..", "...."]
  expect marked(tap + tap) == ["....", ".x..", "...."]
  expect marked(tap + tap + tap) == ["....", "....", "...."]
}

test "a drag gives every cell that it crosses the first cell's new mark, however quick it is" {
  there_and_back = stroke([(0.0, 0.0), (3.0, 0.0), (3.0, 2.0), (3.0, 0.0)])
  expect marked(stroke([(0.0, 0.0)]) + there_and_back) == ["xxxx", "...x", "...x"]
  expect marked(stroke([(2.0, 0.0)]) + there_and_back) == ["oooo", "...o", "...o"]
  expect marked(stroke([(0.0, 0.0), (2.0, 2.0)])) == ["o...", ".o..", "..o."]
  expect marked(stroke([(0.0, 0.0), (3.0, 2.0)])) == ["oo..", ".oo.", "..oo"]
  expect marked([:press(Point { x: 0.0, y: 1.0 }), :release(Point { x: 2.0, y: 1.0 })])[1] == "ooo."
}

test "a drag may start off the grid, or leave it and come back" {
  expect marked(stroke([(-1.0, 1.0)])) == ["....", "....", "...."]
  expect marked(stroke([(3.0, 1.0)]) + stroke([(9.0, 1.0), (-9.0, 1.0)]))[1] == "xxxx"
  expect marked(stroke([(0.0, 0.0), (0.0, -2.0), (3.0, -2.0), (3.0, 0.0)]))[0] == "o..o"
}

test "a key ends the drag that it interrupts" {
  (start, end) = (Point { x: 0.0, y: 0.0 }, Point { x: 3.0, y: 0.0 })
  expect marked([:press(start), each(Action.undo, :go(:down)), :drag(end), :release(end)])[0]
    == "o..."
}

test "the keys move the pencil within the grid, tap with it and drag it" {
  expect marked([:go(:left), :go(:up), :go(:right), :set_down]) == [".o..", "....", "...."]
  expect marked([:sweep(:right), :sweep(:down), :go(:down), :set_down]) == ["oo..", ".o..", ".o.."]
  expect marked([:set_down, :set_down, :sweep(:down), :sweep(:left)]) == ["x...", "x...", "...."]
}

test "a quick drag crosses the cells that a slow one would" (seed: Int) {
  var rng = random.new(seed)
  from = Point { x: rng.float() * 6.0 - 1.5, y: rng.float() * 5.0 - 1.5 }
  to = Point { x: rng.float() * 6.0 - 1.5, y: rng.float() * 5.0 - 1.5 }
  crossed = cells_crossed(small, from, to)
  for step in 0..=200 {
    cell = from.toward(to, from.distance_to(to) * F64(step) / 200.0).spot(space.front)
    expect crossed.has(cell) == small.has(cell)
  }

  // Each cell is a step further from the first, so there's none to spare.
  for steps, cell in crossed {
    expect (cell.x - crossed[0].x).abs() + (cell.y - crossed[0].y).abs() == steps
  }
}
