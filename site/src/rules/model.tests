// A second opinion on rule 6, which is quick enough for signs of full size. It takes only a tube's
// corners, works out the lengths and the counts for itself, and calls none of the rules' code.
import ./tube { Tube }

// A cell's x and y, and its layer, which is 0 in front.
type Cell = (Int, Int, Int)

const directions: List<Cell> = [(1, 0, 0), (-1, 0, 0), (0, 1, 0), (0, -1, 0), (0, 0, 1), (0, 0, -1)]

// Counts the tubes that have this one's ends, lengths and counts, and these of its bends. It stops
// at two.
pub fn count_answers(shape: Tube, pinned_bends: [Int]) -> Int {
  corners =
    ([shape.start] + shape.runs.map(run => run.to)).map(spot => (spot.x, spot.y, spot.layer))
  var model = Model {
    corners,
    pinned: pinned_bends + [shape.runs.size],
    used: [corners[0]],
    rows: List.filled(shape.grid.height, 0),
    columns: List.filled(shape.grid.width, 0),
  }

  for joint in 1..corners.size {
    cells = cells_between(corners[joint - 1], corners[joint])
    model.along.push(model.along[joint - 1] + cells.size)
    for cell in cells { model.owe(cell, 1) }
  }

  model.search(0, corners[0], (0, 0, 0))
  min(model.answers, 2)
}

data Model {
  corners: List<Cell>,
  pinned: List<Int>,
  used: List<Cell>,
  answers: Int = 0,

  // How far each joint is along the tube.
  along: List<Int> = [0],

  // How many cells are still owed to each row and column, and to the back layer.
  rows: List<Int>,
  columns: List<Int>,
  behind: Int = 0,
}

fn Model.owe(edit self, cell: Cell, cells: Int) {
  (x, y, layer) = cell
  if layer == 0 {
    @rows[y] += cells
    @columns[x] += cells
  } else {
    @behind += cells
  }
}

// Tries every way to go on from a joint that's been put `at` a cell.
fn Model.search(edit self, joint: Int, at: Cell, came: Cell) {
  if @answers > 1 or @behind < 0 or (@rows + @columns).any(owed => owed < 0) { return }
  for pin in @pinned {
    if pin >= joint and distance(at, @corners[pin]) > @along[pin] - @along[joint] { return }
  }

  if joint == @corners.size - 1 {
    if (@rows + @columns).all(owed => owed == 0) { @answers += 1 }
    return
  }

  for way in directions {
    to = moved(at, way, @along[joint + 1] - @along[joint])
    if way.0 * came.0 + way.1 * came.1 + way.2 * came.2 != 0 { continue }
    if not (0 <= to.0 < @columns.size and 0 <= to.1 < @rows.size and 0 <= to.2 < 2) { continue }
    cells = cells_between(at, to)
    if cells.any(cell => @used.has(cell)) { continue }

    @used.extend(cells)
    for cell in cells { @owe(cell, -1) }
    @search(joint + 1, to, way)
    for cell in cells { @owe(cell, 1) }
    @used.truncate(@used.size - cells.size)
  }
}

// The cells of a straight run, without the one that it starts from.
fn cells_between(from: Cell, to: Cell) -> List<Cell> {
  length = distance(from, to)
  way = ((to.0 - from.0) / length, (to.1 - from.1) / length, (to.2 - from.2) / length)
  List.filled_by(length, step => moved(from, way, step + 1))
}

fn moved(cell: Cell, way: Cell, steps: Int) -> Cell {
  (cell.0 + way.0 * steps, cell.1 + way.1 * steps, cell.2 + way.2 * steps)
}

fn distance(a: Cell, b: Cell) -> Int { (a.0 - b.0).abs() + (a.1 - b.1).abs() + (a.2 - b.2).abs() }

pub fn expect_one_answer_and_no_spare_pin(shape: Tube, pinned_bends: [Int]) {
  expect count_answers(shape, pinned_bends) == 1
  for bend in pinned_bends {
    expect count_answers(shape, pinned_bends.filter(it => it != bend)) == 2
  }
}
