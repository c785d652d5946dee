// The end of the tube that's in hand, as the board shows it.
import ./frame { Point }
import ../rules/job { Job }
import ../rules/space { Heading, Spot }

// The next run starts `at`, is `length` long, and may take any heading that's `open`.
pub data Grip { at: Spot, length: Int, open: List<Heading> }

pub fn Grip.of_job(job: Job) -> Grip? {
  tip = try job.tip()
  Grip { at: tip.at, length: job.bench.puzzle.lengths[tip.index], open: job.open_headings() }
}

// Where to press to take a heading. A cell's two layers are too close together for a finger, so the
// handle for a dip or a rise is out at the cell's corner.
pub fn Grip.handle(self, heading: Heading) -> Point {
  match heading {
    :dip => Point { x: F64(@at.x) + 0.54, y: F64(@at.y) + 0.54 }
    :rise => Point { x: F64(@at.x) - 0.36, y: F64(@at.y) - 0.36 }
    else => frame.point_of(@at.moved(heading, @length))
  }
}
