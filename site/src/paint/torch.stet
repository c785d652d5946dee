// The marks that show what the player is doing: the flame, and the ways that it could go.
import ../input/grip { Grip }
import ../rules/space { Heading, Run, Spot }
import ./brush { Brush }
import ./colors
import ./frame { Point, point_of }

const flame = "#ffb347"
const ember = "rgb(255 140 40 / 0.9)"

pub fn options(brush: Brush, grip: Grip) {
  for heading in grip.open {
    handle = grip.handle(heading)
    brush.dashed(0.01, 0.17, () => brush.line([point_of(grip.at), handle], 0.075, flame))
    brush.disc(handle, 0.21, "#1b1208")
    brush.ring(handle, 0.21, 0.035, flame)
    arrow(brush, handle, heading, flame)
  }
}

pub fn arrow(brush: Brush, center: Point, heading: Heading, color: Str) {
  ahead = center.toward(center.plus(point_of(Spot { x: 0, y: 0 }.moved(heading, 1))), 0.11)
  (dx, dy) = (ahead.x - center.x, ahead.y - center.y)
  brush.line([Point { x: center.x - dx, y: center.y - dy }, ahead], 0.04, color)
  for side in [-0.8, 0.8] {
    brush.line([Point { x: center.x + dy * side, y: center.y - dx * side }, ahead], 0.04, color)
  }
}

pub fn soft_glass(brush: Brush, from: Spot, to: Point) {
  brush.line([point_of(from), to], 0.25, ember)
  brush.line([point_of(from), to], 0.12, "#ffe2b0")
}

pub fn heat(brush: Brush, at: Spot) {
  center = point_of(at)
  brush.haze([center, center.plus(Point { x: 0.01, y: 0.0 })], 0.85, 0.35, ember)
  brush.disc(center, 0.18, flame)
  brush.disc(center, 0.11, "#fff7e0")
}

// A loose end that isn't in hand.
pub fn loose_end(brush: Brush, at: Spot) { brush.ring(point_of(at), 0.2, 0.05, flame) }

pub fn held(brush: Brush, run: Run) {
  brush.line([point_of(run.from), point_of(run.to)], 0.46, ember)
}

// Where a run from the middle will start.
pub fn cursor(brush: Brush, at: Spot) {
  brush.dashed(0.1, 0.12, () => brush.ring(point_of(at), 0.32, 0.05, flame))
  brush.disc(point_of(at), 0.12, if at.layer == space.front { flame } else { colors.black })
}
