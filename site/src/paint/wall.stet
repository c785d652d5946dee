// The brick wall that everything hangs on.
import browser
import random
import ./brush { Brush }
import ./frame { Point }

pub fn paint(brush: Brush) {
  pen = brush.pen
  first = brush.frame.to_cells(Point { x: 0.0, y: 0.0 })
  last = brush.frame.to_cells(Point { x: brush.frame.width, y: brush.frame.height })
  pen.fill_style = "#0c0a11"
  pen.fill_rect(first.x, first.y, last.x - first.x, last.y - first.y)

  // Bricks go by the canvas's size and not the grid's, so that one wall looks like the next.
  course = (brush.frame.height / 20.0).clamp(15.0, 36.0) / brush.frame.cell
  (length, mortar) = (course * 2.6, course * 0.11)
  rows = ((last.y - first.y) / course).ceil().to_int_clamped(0, 200)
  columns = ((last.x - first.x) / length).ceil().to_int_clamped(0, 200)
  for row in 0..rows {
    var shades = random.new(row)
    for column in 0..=columns {
      x = first.x + (F64(column) - F64(row % 2) * 0.5) * length
      shade = shades.below(7)
      pen.fill_style = "rgb({20 + shade} {16 + shade} {24 + shade})"
      pen.fill_rect(x, first.y + F64(row) * course, length - mortar, course - mortar)
    }
  }
}
