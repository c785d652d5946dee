// Turns taps, drags and keys into marks.
import ../paint/frame { Point }
import ../rules/marks { Mark, Marks, after }
import ../rules/space { Grid, Heading, Spot }
import ./commands { Action }

pub type Pencil {
  pub readonly at: Spot,

  // The mark that the stroke gives, once it has touched its first cell.
  giving: Mark? = none,

  // Where the pointer last was, while it's down.
  pointer: Point? = none,
}

pub fn Pencil.new(near: Spot) -> Pencil { Pencil { at: Spot { x: near.x, y: near.y } } }

// Whether the action adds to a stroke that has already marked a cell.
pub fn Pencil.goes_on(self, action: Action) -> Bool {
  @giving is not none and action is :drag(_) | :release(_) | :sweep(_)
}

pub fn Pencil.apply(edit self, action: Action, edit marks: Marks) {
  if not @goes_on(action) { @giving = none }
  held = @pointer.take()
  match action {
    :go(heading) => @move(heading, marks.grid)
    :set_down => @touch(@at, edit marks)
    :sweep(heading) => {
      @touch(@at, edit marks)
      @move(heading, marks.grid)
      @touch(@at, edit marks)
    }
    :press(pointer) => @draw(pointer, pointer, edit marks)
    :drag(pointer) => if held is some(from) { @draw(from, pointer, edit marks) }
    :release(at) => {
      if held is some(from) and at is some(pointer) { @draw(from, pointer, edit marks) }
      self = Pencil(@at)
    }
    else => return
  }
}

fn Pencil.move(edit self, heading: Heading, grid: Grid) {
  next = @at.moved(heading, 1)
  if grid.has(next) and next.layer == space.front { @at = next }
}

fn Pencil.touch(edit self, take cell: Spot, edit marks: Marks) {
  mark = @giving else after(marks.at(cell.x, cell.y))
  marks.set(cell, mark)
  @giving = mark
  @at = cell
}

fn Pencil.draw(edit self, from: Point, to: Point, edit marks: Marks) {
  for cell in cells_crossed(marks.grid, from, to) { @touch(cell, edit marks) }
  @pointer = to
}

// A quick drag reports only a few points, so this finds the cells between two of them, in order. It
// cuts the way wherever that meets a line of the grid, and looks in the middle of each piece.
fn cells_crossed(grid: Grid, from: Point, to: Point) -> List<Spot> {
  (dx, dy) = (to.x - from.x, to.y - from.y)
  across = List.filled_by(grid.width + 1, x => (F64(x) - 0.5 - from.x) / dx)
  down = List.filled_by(grid.height + 1, y => (F64(y) - 0.5 - from.y) / dy)
  var cuts = [0.0, 1.0] + (across + down).filter(share => 0.0 < share < 1.0)
  cuts.sort_with((a, b) => a < b)

  var cells = List<Spot>()
  for piece in 1..cuts.size {
    // Going through a corner doesn't cross the cells on either side of it.
    if cuts[piece] - cuts[piece - 1] < 0.000001 { continue }
    share = (cuts[piece - 1] + cuts[piece]) / 2.0
    cells.push(Point { x: from.x + dx * share, y: from.y + dy * share }.spot(space.front))
  }

  cells.filter(cell => grid.has(cell))
}
