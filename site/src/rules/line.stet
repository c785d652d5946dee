// A row or a column, each of which has a count.
import ./space { Grid, Spot }
import ./tube { Counts }

pub type Line = row(y: Int) | column(x: Int)

pub fn rows(grid: Grid) -> List<Line> { List.filled_by(grid.height, y => Line.row(y)) }

// The rows from the top, and then the columns from the left.
pub fn all(grid: Grid) -> List<Line> {
  claim every along in result { along.is_on(grid) }

  rows(grid) + List.filled_by(grid.width, x => Line.column(x))
}

pub spec fn Line.is_on(self, grid: Grid) -> Bool {
  match self {
    :row(y) => 0 <= y < grid.height
    :column(x) => 0 <= x < grid.width
  }
}

pub fn Line.spots(self, grid: Grid, layer: Int) -> List<Spot> {
  match self {
    :row(y) => List.filled_by(grid.width, x => Spot { x, y, layer })
    :column(x) => List.filled_by(grid.height, y => Spot { x, y, layer })
  }
}

pub fn Line.count(self, counts: Counts) -> Int {
  match self {
    :row(y) => counts.rows[y]
    :column(x) => counts.columns[x]
  }
}
