// Joins runs into the unbroken lines that are drawn, and says how they come alight.
import ./frame { Point, point_of }
import ../rules/space { Run }

pub data Strand { is_glowing: Bool, points: List<Point> }

pub fn of(runs: [Run?]) -> List<Strand> {
  var strands = List<Strand>(), is_joined = false
  for slot in runs {
    run = slot else {
      is_joined = false
      continue
    }

    is_glowing = run.is_glowing()
    if not is_joined or strands[strands.size - 1].is_glowing != is_glowing {
      strands.push(Strand { is_glowing, points: [point_of(run.from)] })
    }

    strands[strands.size - 1].points.push(point_of(run.to))
    is_joined = true
  }

  strands
}

// A sign is steady this long after it's switched on.
pub const warm_up_seconds = 2.2

// How bright the glowing strands are, from 0 to 1, some seconds after they're switched on. They
// take these levels in turn, so that each one stutters a little after the one before.
pub fn powers(seconds: F64) -> List<F64> {
  List.filled_by(3, number => stutter(seconds - 0.45 - 0.05 * F64(number)))
}

// This flashes no more than three times in a second, which is the usual limit for safety.
fn stutter(seconds: F64) -> F64 {
  if seconds < 0.0 { return 0.0 }
  if seconds < 0.07 { return 0.7 }
  if seconds < 0.5 { return 0.04 }
  if seconds < 0.66 { return 0.9 }
  if seconds < 0.82 { return 0.15 }
  if seconds < 1.3 { return 0.85 }
  if seconds < 1.38 { 0.45 } else { 1.0 }
}
