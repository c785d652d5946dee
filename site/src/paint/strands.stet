// Joins runs into the unbroken lines that are drawn, and says how they come alight.
import ./frame { Point, point_of }
import ../rules/space { Run }

pub data Strand { is_glowing: Bool, points: List<Point> }

// A dip or a rise is painted black, so it belongs to a dark strand.
pub fn of(runs: [Run?]) -> List<Strand> {
  var strands = List<Strand>(), is_joined = false
  for slot in runs {
    run = slot else {
      is_joined = false
      continue
    }

    is_glowing = run.from.layer == space.front and run.to.layer == space.front
    if not is_joined or strands[strands.size - 1].is_glowing != is_glowing {
      strands.push(Strand { is_glowing, points: [point_of(run.from)] })
    }

    strands[strands.size - 1].points.push(point_of(run.to))
    is_joined = true
  }

  strands
}

// A sign is steady this long after it's switched on.
pub const warm_up_seconds = 3.0

// How bright a glowing strand is, from 0 to 1. Each one stutters a little after the one before. It
// flashes no more than three times in any second, which is the usual limit for safety.
pub fn brightness(number: Int, seconds: F64) -> F64 {
  since = seconds - 0.45 - 0.04 * F64(min(number, 4))
  if since < 0.0 { return 0.0 }
  if since < 0.07 { return 0.7 }
  if since < 0.5 { return 0.04 }
  if since < 0.66 { return 0.9 }
  if since < 0.82 { return 0.15 }
  if 1.25 < since < 1.32 { return 0.4 }
  min(0.75 + (since - 0.82) * 0.2, 1.0)
}
