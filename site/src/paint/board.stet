// The board that a sign is bent on: its cells, its counts, the marks, the tube so far and the pins.
import ../rules/space { Run, Spot }
import ../rules/tube { Counts }
import ./brush { Brush }
import ./chalk
import ./colors
import ./frame { Point, point_of }
import ./glass
import ./graphite
import ./scene { Board, Pin }
import ./strands
import ./torch

const brass = "#e9c46a"

pub fn paint(brush: Brush, board: Board) {
  laid = board.runs.filter_map(run => run)
  counts = tube.count_glowing(board.grid, laid)
  paint_cells(brush, board, laid, counts)
  if board.wanted is some(wanted) { paint_counts(brush, wanted, counts) }
  paint_marks(brush, board)
  if board.held is some(run) { torch.held(brush, run) }
  if board.reason is some(reason) { chalk.conclusion(brush, board.grid, reason) }
  paint_tube(brush, board.runs)
  for at in board.loose_ends {
    if not board.pins.any(pin => pin.at == at) { torch.loose_end(brush, at) }
  }

  if board.grip is some(grip) {
    torch.options(brush, grip)
    if board.pulled_to is some(end) { torch.soft_glass(brush, grip.at, end) }
    torch.heat(brush, grip.at)
  }

  if board.reason is some(reason) { chalk.crosses(brush, reason) }
  for pin in board.pins { paint_pin(brush, pin, is_crowded(board, pin)) }
  if board.cursor is some(at) { torch.cursor(brush, at) }
  if board.pencil is some(at) { graphite.pencil(brush, point_of(at)) }
}

fn paint_marks(brush: Brush, board: Board) {
  for y, row in board.marks {
    for x, mark in row {
      cell = Spot { x, y }
      graphite.paint(brush, point_of(cell), mark, board.clashes.has(cell))
    }
  }
}

fn paint_tube(brush: Brush, runs: [Run?]) {
  all = strands.of(runs)
  for strand in all {
    if not strand.is_glowing { glass.painted(brush, strand.points) }
  }

  for strand in all {
    if strand.is_glowing { glass.unlit(brush, strand.points, "#dcc6e0") }
  }
}

// A cell fades once its row or its column has all the glow that it needs.
fn paint_cells(brush: Brush, board: Board, laid: [Run], counts: Counts) {
  (width, height) = (F64(board.grid.width), F64(board.grid.height))
  middle = Point { x: (width - 1.0) / 2.0, y: (height - 1.0) / 2.0 }
  brush.tile(middle, width + 0.14, height + 0.14, colors.board)
  for y in 0..board.grid.height {
    for x in 0..board.grid.width {
      center = Point { x: F64(x), y: F64(y) }
      is_ruled_out = board.wanted is some(wanted)
        and (counts.rows[y] >= wanted.rows[y] or counts.columns[x] >= wanted.columns[x])
      if tube.glows(laid, x, y) {
        brush.tile(center, 0.94, 0.94, "#6b2450")
      } else if is_ruled_out {
        brush.tile(center, 0.94, 0.94, "#18141f")
      } else {
        brush.tile(center, 0.94, 0.94, "#2c2740")
        brush.disc(center, 0.04, "#5d557a")
      }
    }
  }
}

fn paint_counts(brush: Brush, wanted: Counts, counts: Counts) {
  for y, count in wanted.rows {
    paint_count(brush, Point { x: -1.0, y: F64(y) }, count, counts.rows[y])
  }

  for x, count in wanted.columns {
    paint_count(brush, Point { x: F64(x), y: -1.0 }, count, counts.columns[x])
  }
}

// The three states differ in shape as well as in color.
fn paint_count(brush: Brush, center: Point, wanted: Int, count: Int) {
  if count > wanted { brush.disc(center, 0.34, "#d92638") }
  if count == wanted { brush.ring(center, 0.32, 0.03, "#2f8a5b") }
  brush.label("{wanted}", center, 0.42, if count == wanted { "#5fdc9a" } else { "#f4eefc" })
}

// Whether the other layer of a pin's cell has a pin or an arrow.
fn is_crowded(board: Board, pin: Pin) -> Bool {
  other = pin.at.moved(pin.at.through(), 1)
  has_arrow =
    board.grip is some(grip) and grip.open.any(heading => grip.handle(heading) == point_of(other))
  has_arrow or board.pins.any(it => it.at == other)
}

// A crowded pin is smaller, and moves toward its layer's corner, so that both can be read.
fn paint_pin(brush: Brush, pin: Pin, is_crowded: Bool) {
  is_in_front = pin.at.layer == space.front
  (face, ink) = if is_in_front { (brass, "#241703") } else { (colors.black, brass) }
  (radius, step) = if is_crowded {
    (0.2, if is_in_front { -0.08 } else { 0.08 })
  } else {
    (0.25, 0.0)
  }

  center = point_of(pin.at).plus(Point { x: step, y: step })
  brush.disc(center, radius, face)
  brush.ring(center, radius, 0.035, brass)
  brush.label(pin.letter, center, 0.32, ink)
}
