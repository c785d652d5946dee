// The tube itself: painted black, unlit, or glowing.
import browser
import ../rules/order { Glow, Glows }
import ./brush { Brush }
import ./colors
import ./frame { Point }
import ./strands { Strand }

const thickness = 0.25

// A pale rim lets black glass be seen on a dark board.
pub fn painted(brush: Brush, points: [Point]) {
  brush.line(points, thickness + 0.03, "#8d84a3")
  brush.line(points, thickness - 0.02, colors.black)
  brush.line(shifted(points, -0.04), 0.03, "rgb(255 255 255 / 0.14)")
}

// Unlit neon is a milky white, whatever color it will be. `body` says how well the room is lit.
pub fn unlit(brush: Brush, points: [Point], body: Str) {
  brush.line(points, thickness, body)
  brush.line(points, thickness * 0.6, "rgb(255 255 255 / 0.16)")
  brush.line(shifted(points, -0.04), 0.035, "rgb(255 255 255 / 0.3)")
}

fn shifted(points: [Point], by: F64) -> List<Point> {
  points.map(point => Point { x: point.x + by, y: point.y + by })
}

// A glow's color, mixed with some white.
fn tint(glow: Glow, white: F64, opacity: F64) -> Text {
  (r, g, b) = glow.rgb
  channels = [r, g, b].map(level => (F64(level) + F64(255 - level) * white).to_fixed(0))
  "rgb({channels.join(" ")} / {opacity.to_fixed(3)})"
}

// Paints a finished sign, whose glowing strands take the colors and the powers in turn.
pub fn sign(brush: Brush, all: [Strand], glows: Glows, powers: [F64]) {
  glowing = all.filter(strand => strand.is_glowing)
  for number, strand in glowing {
    light_wall(brush, strand.points, glows[number % glows.size], powers[number % powers.size])
  }

  // The glare hides most of the black glass, as it does on a real sign.
  for strand in all {
    if not strand.is_glowing {
      brush.line(strand.points, thickness * 0.8, "rgb(0 0 0 / 0.42)")
    }
  }

  for number, strand in glowing {
    unlit(brush, strand.points, "#37323f")
    lit(brush, strand.points, glows[number % glows.size], powers[number % powers.size])
  }
}

// Dodging multiplies what's there, so the bricks brighten and the mortar stays dark.
fn light_wall(brush: Brush, points: [Point], glow: Glow, power: F64) {
  brush.pen.global_composite_operation = :color_dodge
  brush.haze(points, 2.2, 2.6, tint(glow, 0.25, 0.52 * power))
  brush.pen.global_composite_operation = :lighter
  brush.haze(points, 0.8, 1.4, tint(glow, 0.0, 0.17 * power))
  brush.pen.global_composite_operation = :source_over
}

fn lit(brush: Brush, points: [Point], glow: Glow, power: F64) {
  brush.haze(points, thickness * 1.4, 0.4, tint(glow, 0.0, 0.9 * power))
  brush.line(points, thickness, tint(glow, 0.12, power))
  brush.line(points, thickness * 0.68, tint(glow, 0.55, power))
  brush.line(points, thickness * 0.36, tint(glow, 0.92, power))
}
