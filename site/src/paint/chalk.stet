// A nudge's reason, chalked on the board.
import ../input/grip
import ../rules/reason { Filling, Placing, Reason }
import ../rules/space { Grid, Run }
import ./brush { Brush }
import ./colors
import ./frame { Point, point_of }
import ./torch

const blue = "#32b4ff"
const red = "#ff5a5a"

// What the reason leads to. This goes under the glass.
pub fn conclusion(brush: Brush, grid: Grid, reason: Reason) {
  match reason {
    :line(found) => paint_line(brush, grid, found)
    :place(found) => place(brush, outward(found.run, found))
  }
}

// What it rules out. This goes over the arrows, which would hide it.
pub fn crosses(brush: Brush, reason: Reason) {
  match reason {
    :line(found) => for cell in found.out { brush.cross(point_of(cell), 0.3, 0.08, red) }
    :place(found) => for end in found.dead_ends { dead_end(brush, outward(end.run, found)) }
  }
}

// A run is drawn as it would be bent, away from its loose end.
fn outward(run: Run, found: Placing) -> Run {
  if found.loose_end?.is_forward == false { run.reversed() } else { run }
}

// A dip or a rise is too short to see, so it's drawn out to where its arrow would be, to the
// nearest hundredth of a cell.
fn course(run: Run) -> [Point; 2] {
  (from, to) = (point_of(run.from), point_of(run.to))
  if run.from.layer == run.to.layer { return [from, to] }
  reach = from.distance_to(grip.layer_handle(run.from))
  [from, from.toward(to, (reach * 100.0).round() / 100.0)]
}

// A place is a hollow tube, which is black inside if it would be painted.
fn place(brush: Brush, run: Run) {
  brush.line(course(run), 0.56, blue)
  brush.line(course(run), 0.42, if run.is_glowing() { "#1d5f8c" } else { colors.black })
  if run.heading() is some(heading) { torch.arrow(brush, course(run)[1], heading, "#f4eefc") }
}

fn dead_end(brush: Brush, run: Run) {
  [from, to] = course(run)
  brush.dashed(0.1, 0.16, () => brush.line([from, to], 0.09, red))
  brush.disc(to, 0.24, colors.board)
  brush.cross(to, 0.13, 0.08, red)
}

fn paint_line(brush: Brush, grid: Grid, found: Filling) {
  (width, height) = (F64(grid.width), F64(grid.height))

  // The frame takes in the line's count.
  match found.along {
    :row(y) =>
      brush.outline(Point { x: width / 2.0 - 0.94, y: F64(y) }, width + 0.88, 1.0, 0.07, blue)
    :column(x) =>
      brush.outline(Point { x: F64(x), y: height / 2.0 - 0.94 }, 1.0, height + 0.88, 0.07, blue)
  }

  for cell in found.glowing { brush.tile(point_of(cell), 0.62, 0.62, blue) }
}
