// The player's pencil marks, which go under the glass and reach out far enough to show beside it.
import ../rules/marks { Mark }
import ./brush { Brush }
import ./colors
import ./frame { Point }

const pink = "#ff7ab8"

// The marks differ in shape as well as in color.
pub fn paint(brush: Brush, center: Point, mark: Mark, is_clash: Bool) {
  if is_clash {
    brush.tile(center, 0.94, 0.94, "#d92638")
    brush.cross(center, 0.39, 0.08, "#ffffff")
  } else if mark == :dark {
    brush.tile(center, 0.94, 0.94, colors.board)
    brush.cross(center, 0.3, 0.05, "#8d84a3")
  } else if mark == :glows {
    brush.outline(center, 0.76, 0.76, 0.06, pink)
    brush.disc(center, 0.1, pink)
  }
}

// The cell that the keys would mark.
pub fn pencil(brush: Brush, center: Point) {
  brush.dashed(0.12, 0.13, () => brush.outline(center, 0.98, 0.98, 0.05, "#f4eefc"))
}
