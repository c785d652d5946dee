// Joins runs into the unbroken lines that are drawn, and says how they come alight.
import ../rules/space { Run, Spot }
import ./frame { Point, point_of }

pub data Strand { is_glowing: Bool, points: List<Point> }

pub fn of(runs: [Run?]) -> List<Strand> {
  var strands = List<Strand>()
  for index, slot in runs {
    run = slot else continue
    (before, after) = (neighbor(runs, index - 1), neighbor(runs, index + 1))
    if run.heading() == :dip and before is none { strands.push(bead(run.from)) }
    if before?.is_glowing() != run.is_glowing() {
      strands.push(Strand { is_glowing: run.is_glowing(), points: [point_of(run.from)] })
    }

    strands[strands.size - 1].points.push(point_of(run.to))
    if run.heading() == :rise and after is none { strands.push(bead(run.to)) }
  }

  strands
}

fn neighbor(runs: [Run?], index: Int) -> Run? { try runs.get(index) }

// A tube that starts with a dip, or ends with a rise, still glows in that one cell.
fn bead(at: Spot) -> Strand {
  center = point_of(at)
  Strand { is_glowing: true, points: [center, center.plus(Point { x: 0.01, y: 0.0 })] }
}

// A sign is steady this long after it's switched on.
pub const warm_up_seconds = 2.2

// How bright the glowing strands are, from 0 to 1, some seconds after they're switched on. They
// take these levels in turn, so that each one stutters a little after the one before.
pub fn powers(seconds: F64) -> List<F64> {
  List.filled_by(3, number => stutter(seconds - 0.45 - 0.05 * F64(number)))
}

// This flashes no more than three times in a second, which is the usual limit for safety.
fn stutter(seconds: F64) -> F64 {
  if seconds < 0.0 { return 0.0 }
  if seconds < 0.07 { return 0.7 }
  if seconds < 0.5 { return 0.04 }
  if seconds < 0.66 { return 0.9 }
  if seconds < 0.82 { return 0.15 }
  if seconds < 1.3 { return 0.85 }
  if seconds < 1.38 { 0.45 } else { 1.0 }
}
