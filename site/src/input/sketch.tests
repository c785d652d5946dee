import ../rules/helpers { tube_of }

fn sketch_after(actions: [Action]) -> Sketch {
  var sketch = Sketch(tube_of("6x6 1,1"))
  for action in actions { sketch.apply(action) }
  sketch
}

fn at(x: F64, y: F64) -> Point { Point { x, y } }

test "the keys choose a start, and then bend from it" {
  sketch = sketch_after([:go(:right), :set_down, :go(:down), :go(:down), :go(:up), :change_layer])
  expect sketch.tube == tube_of("6x6 2,1 D1 B")
}

test "a drag starts the tube where it's pressed, and stops at the edge" {
  sketch = sketch_after([:press(at(0.0, 2.0)), :drag(at(3.0, 2.0)), :drag(at(3.0, 9.0))])
  expect sketch.tube == tube_of("6x6 0,2 R3 D3")
}

test "a tap draws the tube only to a cell that's in line with it" {
  sketch = sketch_after([
    :press(at(0.0, 0.0)), :drag(at(1.0, 0.0)), :press(at(4.0, 0.0)), :press(at(1.0, 3.0)),
    :drag(at(1.0, 4.0)),
  ])
  expect sketch.tube == tube_of("6x6 0,0 R4") and sketch.remark is not none
}

test "undo brings back a tube that was cleared, ready to go on with" {
  sketch = sketch_after([:set_down, :go(:down), :start_over, :go(:right), :undo, :go(:right)])
  expect sketch.tube == tube_of("6x6 1,1 D1 R1")
}

test "only a Start over, or a Redo of one, is reported as starting over" {
  var sketch = sketch_after([:set_down])
  steps: List<(Action, Outcome)> = [
    (:go(:down), :same_sign),
    (:take_back, :same_sign),
    (:undo, :same_sign),
    (:redo, :same_sign),
    (:undo, :same_sign),
    (:start_over, :started_over),
    (:redo, :same_sign),
    (:go(:right), :same_sign),
    (:undo, :same_sign),
    (:redo, :started_over),
    (:set_down, :same_sign),
    (:go(:down), :same_sign),
    (:undo, :same_sign),
    (:redo, :same_sign),
    (:go(:right), :same_sign),
    (:mirror, :same_sign),
    (:undo, :same_sign),
    (:redo, :same_sign),
  ]
  for (action, outcome) in steps { expect sketch.apply(action) == outcome }
}

test "no string of actions panics, or leaves a tube waiting for its start" (actions: List<Action>) {
  sketch = sketch_after(actions)
  expect sketch.tube.runs.is_empty() or not sketch.is_placing
}

test "a tap just inside a cell draws the tube all the way to it" {
  sketch = sketch_after([:set_down, :go(:right), :press(at(4.56, 1.0))])
  expect sketch.tube == tube_of("6x6 1,1 R4")
}

test "a tap anywhere in a cell that's in line with the flame brings the flame there" {
  shape = tube_of(each("6x6 0,2 R3", "6x6 0,0 B R2 D3"))
  (end, line) = (shape.end(), each(0..6))
  cell = each(Spot { ..end, x: line }, Spot { ..end, y: line })
  pointer = point_of(cell).plus(at(each(-0.48, 0.0, 0.48), each(-0.48, 0.0, 0.48)))

  // The handle that changes layers covers one corner of the flame's cell, and of those next to it.
  is_on_handle = shape.grip()?.option_under(pointer) == end.through()
  var sketch = Sketch(shape)
  for action in [Action.press(pointer), :drag(pointer), :release(pointer)] { sketch.apply(action) }
  expect sketch.tube.end() == if is_on_handle { end.moved(end.through(), 1) } else { cell }
}

test "after any string of actions, one Undo takes a Mirror back" (actions: List<Action>) {
  drawing: List<Action> = [:set_down, :go(:down), :go(:right)]
  var sketch = sketch_after(drawing + actions + [Action.start_over] + drawing)
  half = copy sketch.tube
  sketch.apply(:mirror)
  whole = copy sketch.tube
  if whole == half { return }
  sketch.apply(:undo)
  expect sketch.tube == half
  sketch.apply(:redo)
  expect sketch.tube == whole
}

test "a Mirror that's refused says why, and leaves Undo and Redo as they were" {
  (path, why) = each(
    ("6x6 0,0 D1 R3", "The reflection would run off the board."),
    (
      "6x6 0,0 R2 D1",
      "The reflection would run into the tube. Only the tube's end can be in the flame's column.",
    ),
  )
  var sketch = Sketch(tube_of(path))
  for action in [Action.go(:down), :undo, :mirror] { sketch.apply(action) }
  expect sketch.tube == tube_of(path) and sketch.remark == why
  expect not sketch.history.can_undo() and sketch.history.can_redo()
}

test "a Mirror in the middle of a drag ends it, so the pointer doesn't pull the new half about" {
  sketch = sketch_after([
    :press(at(0.0, 0.0)), :drag(at(0.0, 2.0)), :drag(at(2.0, 2.0)), :mirror, :drag(at(4.0, 2.0)),
  ])
  expect sketch.tube == tube_of("6x6 0,0 D2 R4 U2")
}
