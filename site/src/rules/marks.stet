// What a player has penciled in about the front layer. The bench knows nothing of these, so they
// can't decide whether a run is laid or a sign lights.
import json { Json }
import ./bench { Bench }
import ./space { Grid, Run, Spot }
import ./tube { has_glass }

pub type Mark = blank | glows | dark
pub Mark is Json

pub table after(mark: Mark) -> Mark {
  :blank => :glows
  :glows => :dark
  :dark  => :blank
}

pub type Marks { pub readonly grid: Grid, pub readonly rows: List<List<Mark>> }
  claim @rows.size == @grid.height and every row in @rows { row.size == @grid.width }

// A save may have been edited, so any cell that it leaves out is blank.
pub fn Marks.new(grid: Grid, saved: [List<Mark>] = []) -> Marks {
  claim result.grid == grid
  claim every y in 0..grid.height {
    every x in 0..grid.width { result.at(x, y) == (saved.get(y)?.get(x) else :blank) }
  }

  rows = List.filled_by(grid.height, y => {
    List.filled_by(grid.width, x => saved.get(y)?.get(x) else Mark.blank)
  })

  Marks { grid, rows }
}

// There are no marks off the grid.
pub fn Marks.at(self, x: Int, y: Int) -> Mark {
  if @grid.has(Spot { x, y }) { @rows[y][x] } else { :blank }
}

pub fn Marks.is_blank(self) -> Bool { @rows.all(row => row.all(mark => mark == :blank)) }

pub fn Marks.set(edit self, cell: Spot, mark: Mark) {
  require @grid.has(cell)
  claim @grid == old @grid
  claim every y in 0..@grid.height {
    every x in 0..@grid.width {
      @at(x, y) == if x == cell.x and y == cell.y { mark } else { (old self).at(x, y) }
    }
  }

  @rows[cell.y][cell.x] = mark
}

// The cells that are marked dark, and yet have front tube or a front pin.
pub fn Marks.clashes(self, bench: Bench) -> List<Spot> {
  @grid.spots(space.front).filter(cell => @at(cell.x, cell.y) == :dark and bench.fills(cell))
}

pub spec fn Marks.is_true(self, x: Int, y: Int, answer: [Run]) -> Bool {
  (if @at(x, y) == :glows { has_glass(answer, x, y, space.front) })
    and (if @at(x, y) == :dark { not has_glass(answer, x, y, space.front) })
}

pub spec fn Marks.are_true_of(self, answer: [Run]) -> Bool {
  every y in 0..@grid.height {
    every x in 0..@grid.width { @is_true(x, y, answer) }
  }
}

pub fn Marks.is_wrong(self, x: Int, y: Int, answer: [Run]) -> Bool {
  claim result == not @is_true(x, y, answer)

  match @at(x, y) {
    :blank => false
    :glows => not tube.glows(answer, x, y)
    :dark => tube.glows(answer, x, y)
  }
}

pub fn Marks.rub_out_wrong(edit self, answer: [Run]) {
  claim @grid == old @grid
  claim every y in 0..@grid.height {
    every x in 0..@grid.width {
      @at(x, y) == if (old self).is_true(x, y, answer) { (old self).at(x, y) } else { :blank }
    }
  }

  claim if (old self).are_true_of(answer) { self == old self }

  @rows = List.filled_by(@grid.height, y => {
    List.filled_by(@grid.width, x => if @is_wrong(x, y, answer) { Mark.blank } else { @at(x, y) })
  })
}
