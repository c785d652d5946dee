// A canvas's pen, set up to draw in cells, with the few strokes that the pictures are made of.
import browser
import math { tau }
import ./frame { Frame, Point }

// `scale` is the screen's pixels to a cell, since the browser measures shadows in those.
pub data Brush { pen: CanvasRenderingContext2D, frame: Frame, scale: F64 }

pub fn Brush.new(pen: CanvasRenderingContext2D, frame: Frame, pixel_ratio: F64) -> Brush {
  scale = frame.cell * pixel_ratio
  pen.set_transform(scale, 0, 0, scale, frame.origin.x * pixel_ratio, frame.origin.y * pixel_ratio)
  pen.line_cap = :round
  pen.line_join = :round
  Brush { pen, frame, scale }
}

const bend_radius = 0.46

// Strokes a line through the points, with its corners rounded as hot glass would be.
pub fn Brush.line(self, points: [Point], width: F64, color: Str) {
  @pen.begin_path()
  @pen.move_to(points[0].x, points[0].y)
  for i in 1..points.size - 1 {
    (before, corner, after) = (points[i - 1], points[i], points[i + 1])
    entry = corner.toward(before, min(bend_radius, corner.distance_to(before) / 2.0))
    exit = corner.toward(after, min(bend_radius, corner.distance_to(after) / 2.0))
    @pen.line_to(entry.x, entry.y)
    @pen.quadratic_curve_to(corner.x, corner.y, exit.x, exit.y)
  }

  @pen.line_to(points[points.size - 1].x, points[points.size - 1].y)
  @pen.line_width = width
  @pen.stroke_style = color
  @pen.stroke()
}

// Strokes a blurred line. Safari has no blur filter, so this draws the line far off the canvas and
// lets only its shadow fall here.
pub fn Brush.haze(self, points: [Point], width: F64, blur: F64, color: Str) {
  far = @frame.width / @frame.cell + 10.0
  @pen.save()
  @pen.translate(-far, 0)
  @pen.shadow_offset_x = far * @scale
  @pen.shadow_blur = blur * @scale
  @pen.shadow_color = color
  @line(points, width, "black")
  @pen.restore()
}

// Makes some strokes in dashes, and leaves the pen drawing solid lines again.
pub fn Brush.dashed(self, dash: F64, gap: F64, strokes: fn()) {
  @pen.set_line_dash([dash, gap])
  strokes()
  @pen.set_line_dash(List<F64>())
}

pub fn Brush.disc(self, center: Point, radius: F64, color: Str) {
  @pen.begin_path()
  @pen.arc(center.x, center.y, radius, 0, tau)
  @pen.fill_style = color
  @pen.fill()
}

pub fn Brush.ring(self, center: Point, radius: F64, width: F64, color: Str) {
  @pen.begin_path()
  @pen.arc(center.x, center.y, radius, 0, tau)
  @pen.line_width = width
  @pen.stroke_style = color
  @pen.stroke()
}

pub fn Brush.tile(self, center: Point, width: F64, height: F64, color: Str) {
  @pen.begin_path()
  @pen.round_rect(center.x - width / 2.0, center.y - height / 2.0, width, height, 0.1)
  @pen.fill_style = color
  @pen.fill()
}

pub fn Brush.outline(self, center: Point, width: F64, height: F64, thickness: F64, color: Str) {
  @pen.begin_path()
  @pen.round_rect(center.x - width / 2.0, center.y - height / 2.0, width, height, 0.1)
  @pen.line_width = thickness
  @pen.stroke_style = color
  @pen.stroke()
}

// An X, whose arms go `reach` across and down from its center.
pub fn Brush.cross(self, center: Point, reach: F64, width: F64, color: Str) {
  for rise in [-reach, reach] {
    ends = [center.plus(Point { x: -reach, y: -rise }), center.plus(Point { x: reach, y: rise })]
    @line(ends, width, color)
  }
}

// Browsers round tiny font sizes, so this sets the text large and scales it down.
pub fn Brush.label(self, text: Str, center: Point, size: F64, color: Str) {
  @pen.save()
  @pen.translate(center.x, center.y)
  @pen.scale(size / 100.0, size / 100.0)
  @pen.font = "700 100px system-ui, sans-serif"
  @pen.text_align = :center
  @pen.fill_style = color
  @pen.fill_text(text, 0, 36)
  @pen.restore()
}
