// Where things go on a canvas. Pictures are drawn in cells, with the middle of the top left cell at
// 0,0, and a Frame turns those into pixels.
import ../rules/space { Grid, Spot }

pub data Point { x: F64, y: F64 }

pub fn Point.plus(self, other: Point) -> Point { Point { x: @x + other.x, y: @y + other.y } }

pub fn Point.distance_to(self, other: Point) -> F64 { (@x - other.x).hypot(@y - other.y) }

pub fn Point.toward(self, other: Point, distance: F64) -> Point {
  share = distance / max(@distance_to(other), 0.001)
  Point { x: @x + (other.x - @x) * share, y: @y + (other.y - @y) * share }
}

// The back layer is drawn a little down and to the right, so that it shows behind the front one.
const back_offset = 0.22

pub fn point_of(spot: Spot) -> Point {
  offset = back_offset * F64(spot.layer)
  Point { x: F64(spot.x) + offset, y: F64(spot.y) + offset }
}

// The spot on a layer whose cell has this point in it.
pub fn Point.spot(self, layer: Int) -> Spot {
  offset = back_offset * F64(layer)
  Spot { x: nearest_line(@x - offset), y: nearest_line(@y - offset), layer }
}

fn nearest_line(position: F64) -> Int { position.round().to_int_clamped(-99, 99) }

// The margin is in cells, and has room for the counts.
const margin = 0.92
const largest_cell = 92.0

pub data Frame { width: F64, height: F64, cell: F64, origin: Point }

// Fits a grid in the middle of a canvas of this size.
pub fn Frame.new(grid: Grid, width: F64, height: F64) -> Frame {
  (across, down) = (F64(grid.width), F64(grid.height))
  fitting = min(width / (across + 2.0 * margin), height / (down + 2.0 * margin))
  cell = fitting.clamp(1.0, largest_cell)
  origin = Point {
    x: (width - (across - 1.0) * cell) / 2.0,
    y: (height - (down - 1.0) * cell) / 2.0,
  }

  Frame { width, height, cell, origin }
}

pub fn Frame.to_pixels(self, point: Point) -> Point {
  Point { x: @origin.x + point.x * @cell, y: @origin.y + point.y * @cell }
}

pub fn Frame.to_cells(self, pixel: Point) -> Point {
  Point { x: (pixel.x - @origin.x) / @cell, y: (pixel.y - @origin.y) / @cell }
}
